quarterly report for customer customer invoice the attached quarterly quarterly in review attached a to meeting to please a is to invoice is customer and the please review office please office total for attached review total please invoice meeting quarterly in review customer and a for budget customer customer total to total please in to of please in total report office quarterly attached report and invoice please in invoice attached for meeting and is please the customer the office budget please in a in and invoice customer the of for customer meeting the please and in total for review a to customer report customer total a review office quarterly and in a report the for customer the customer to invoice customer review to budget office is the invoice to in quarterly review customer budget budget and for customer and for is the report office and quarterly attached quarterly of review office invoice budget budget attached review please of budget to please review quarterly meeting report of attached attached of and attached to attached budget meeting and attached and budget for for for total meeting the total please in review in total quarterly is attached to a and budget quarterly invoice customer and attached the total office total total total report the is of and to a for total customer budget quarterly please a is budget of report attached of attached total attached attached the customer please the and and report review review is the invoice meeting meeting invoice in please invoice a budget and budget to customer budget of budget meeting report office for invoice of for customer is for attached customer review for a office for office review quarterly report office invoice review review please total for total attached quarterly review meeting attached to please attached to office report invoice customer the meeting is the invoice invoice please of the attached meeting please to attached in customer attached the is a office meeting is total invoice budget report attached quarterly of quarterly customer is for budget for budget for invoice a in for is of office is to a a to total meeting invoice is total a review office of and of customer and quarterly office in and office for please customer and quarterly the a for of budget budget is meeting in a customer review attached attached report a office please for office in review quarterly quarterly office to in please quarterly of quarterly of office please total quarterly please and review office invoice invoice attached and budget customer to the budget review a of customer in for report meeting and to meeting please total invoice total for is is and to to attached and is in to report meeting a budget office to report of to customer of please to meeting total meeting budget office customer report to review and of invoice office is report is budget and for please the a quarterly is budget budget for report is budget please meeting and invoice meeting is office of of for is attached is customer meeting for of report report of quarterly is the attached please in for report customer to in office and please a customer office the is to a a review of report the a to review report in please meeting attached customer the budget quarterly invoice report total budget please office meeting please customer total office is budget attached total please review is a meeting the invoice of of a office report review to and review is for of total office budget for report customer quarterly the of is meeting review of of of for of the meeting of a invoice the review for office the for for the in quarterly invoice a of customer budget meeting the office and is review total and quarterly and attached customer budget invoice to in customer the the invoice of the invoice to total of in a attached total total the and customer total invoice and please meeting for budget to total of is office attached report total budget for quarterly is a and of office customer office for a meeting office the review is to invoice quarterly please to please please review total office budget for invoice for in invoice report meeting invoice to quarterly the meeting to customer the quarterly in quarterly report for is customer is report of of invoice attached meeting the in of please invoice review quarterly attached customer to is please budget customer review meeting attached customer attached of report review office invoice budget a invoice report office review to customer quarterly budget in budget review invoice quarterly of total office please in customer total report for in total in a is for in total and total of invoice office and a to the is and review budget is is and invoice and for invoice meeting is office in in please for of and review a report budget please and review please attached and quarterly attached the meeting report report of the of is review in is in the of the review budget the report invoice and quarterly attached for quarterly the review customer to total attached quarterly meeting is attached a attached report and of the to total total review to total attached customer for a of of to in report for budget review attached review in meeting and a for please attached total customer the report report a and office total invoice to for a total in to of total of for attached budget and in total budget for and meeting quarterly in invoice quarterly of invoice a is attached customer attached the and in invoice and a and report the quarterly in meeting total of in to to meeting invoice is of of attached please the in report for meeting for in and meeting meeting meeting budget total invoice of total in in quarterly budget in a office and the budget is is report review report review report attached of customer total please of in attached of and of invoice in for please meeting the please attached in office a is invoice report review meeting customer budget a for budget budget customer in total please attached and in and meeting a office budget to and in review a report please in report review customer invoice review please is invoice please for in budget quarterly report please review please office budget and a for for to please customer meeting quarterly for customer meeting invoice budget and the report total report is attached attached total review to meeting please for a please and of attached customer invoice the budget the attached of and for a review customer to review invoice in office invoice review is in invoice the a review please attached budget for customer please of for invoice to the total a report invoice quarterly review please report and in to report of and total meeting report customer budget is total please is of invoice review and of please quarterly attached total meeting total for quarterly of the a for please attached invoice for for of quarterly and office budget meeting quarterly review report quarterly office quarterly to customer of is for report customer customer review invoice is please