import ./estimates { forecast_of }

test "the more rivals a pick had, the less it's sure to save" {
  forecast = forecast_of(List.filled_by(100, i => i % 2 * 1000), block_count: 10_000)
  sure = [1.0, 2.0, 1000.0].map(count => {
    var selection = Selection.among(count * room_for_luck(forecast))
    selection.add(forecast)
    selection.at_least
  })

  expect sure[0] == forecast.estimate().low and sure[0] > sure[1] > sure[2] > forecast.measured
}

test "a doubtful pick takes nothing from what was already sure" {
  steady = forecast_of(List.filled(100, 500), block_count: 1000)
  doubtful = forecast_of([400], block_count: 1000)
  var selection = Selection.among(room_for_luck(steady) + room_for_luck(doubtful))
  selection.add(steady)
  sure = selection.at_least
  selection.add(doubtful)
  expect selection.likely == 900_000 and selection.at_least == sure + 400
}
