import ./made_up { Drive, findings_for }

fn report_on(drive: Drive, budget: Size, units: Units) -> Text {
  listed = Inventory { folders: drive.folders, size: drive.size(), problems: [] }
  text(listed, findings_for(drive, budget), budget, units, top: none)
}

fn three_folders() -> Drive {
  var drive = Drive {}
  drive.add(:steady, [2_000_000_000])
  drive.add(:steady, [500])
  drive.add(:unreadable, [70_000])
  drive
}

test "a report has estimated, exact and unknown rows" {
  expect report_on(three_folders(), 20_000_000, :rounded) == """
       Size     Read  Quick saves    %  Range   Thorough saves    %  Range   Use       Folder
     2.0 GB  19.9 MB       1.0 GB  51%  51-53%          1.2 GB  57%  56-59%  thorough  0/
      500 B    500 B        130 B  26%  exact            145 B  29%  exact   thorough  1/
    70.0 kB      0 B      unknown                      unknown               -         2/
     2.0 GB  19.9 MB       1.0 GB  51%  51-53%          1.2 GB  57%  56-59%  thorough  total of known

    Read 19.9 MB of 2.0 GB, within a budget of 20.0 MB.
    Each range holds the true saving at least 19 times in 20.
    The total leaves out 70.0 kB in 1 folder with no samples.

    """
}

test "a partial row has its range, unless it's unknown or all that was listed was read" {
  var drive = three_folders()
  for edit folder in drive.folders { folder.is_partial = true }
  expect report_on(drive, 20_000_000, :rounded) == """
       Size     Read  Quick saves    %  Range           Thorough saves    %  Range           Use       Folder
     2.0 GB  19.9 MB       1.0 GB  51%  51-53% partial          1.2 GB  57%  56-59% partial  thorough  0/
      500 B    500 B        130 B  26%  partial                  145 B  29%  partial         thorough  1/
    70.0 kB      0 B      unknown       partial                unknown       partial         -         2/
     2.0 GB  19.9 MB       1.0 GB  51%  51-53% partial          1.2 GB  57%  56-59% partial  thorough  total of known

    Read 19.9 MB of 2.0 GB, within a budget of 20.0 MB.
    Each range holds the true saving at least 19 times in 20.
    The total leaves out 70.0 kB in 1 folder with no samples.
    A partial row leaves out files that couldn't be listed.

    """
}

test "a partial total has no range if all of its known folders were read" {
  var drive = three_folders()
  drive.folders[0].is_partial = true
  expect report_on(drive, 500, :bytes).lines()[4].words().list().join(" ")
    == "500 500 130 26% partial 145 29% partial thorough total of known"
}

test "an empty folder is unknown, but the total leaves out none of its bytes" {
  var drive = Drive {}
  drive.add(:steady, [500])
  drive.add(:steady, [0])
  lines = report_on(drive, 500, :bytes).lines()
  expect lines[2].words().list() == ["0", "0", "unknown", "unknown", "-", "1/"]
  expect lines[3].ends_with("  total")
  expect lines[4..] == ["", "Read 500 bytes of 500 bytes, within a budget of 500 bytes."]

  drive.add(:unreadable, [7])
  expect report_on(drive, 507, :bytes)
    .ends_with("The total leaves out 7 bytes in 2 folders with no samples.\n")
}

test "in bytes, nothing is rounded" {
  lines = report_on(three_folders(), 20_000_000, :bytes).lines()
  expect lines[1].words().list()[..5]
    == ["2000000000", "19922944", "1038940831", "51%", "1022639799-1054548112"]
  expect lines[6]
    == "Read 19,923,444 bytes of 2,000,070,500 bytes, within a budget of 20,000,000 bytes."
}

test "a folder's name can't break the table or drive the terminal" {
  var drive = three_folders()
  drive.folders[0].path = "a\nb\u{1b}[2J"
  expect report_on(drive, 0, :rounded).lines()[1].ends_with("  a\u{fffd}b\u{fffd}[2J/")
}

test "the sparse files come last, in any amount" {
  var drive = three_folders()
  drive.folders[1].is_partial = true
  sparse = Sparse { count: 1200, length: 2 * i128(Int.max_value()), space: 4096 }
  listed = Inventory { folders: drive.folders, size: drive.size(), problems: [], sparse }
  found = findings_for(drive, 500)
  (units, amounts) = each(
    (Units.rounded, "18.4 EB, taking 4.1 kB"),
    (Units.bytes, "18,446,744,073,709,551,614 bytes, taking 4,096 bytes"),
  )

  expect text(listed, found, 500, units, top: none).lines().last_items(2) == [
    "A partial row leaves out files that couldn't be listed.",
    "Left out as sparse: 1,200 files of {amounts} on the disk.",
  ]
}

test "a plan is laid out like the table" {
  folders = ["clients", "it"].map(path => inventory.Folder { path })
  drive = Inventory { folders, size: 0, problems: [] }
  plan = [
    (1, 137_000_000, 137_000_000, 112_400_000),
    (0, 114_100_000, 251_100_000, 218_300_000),
  ].map(((folder, saves, so_far, at_least)) => {
    Step { pick: plans.Pick { folder, coder: :quick, saves }, so_far, at_least }
  })

  expect verdict_text(drive, :enough(plan), 200_000_000, 20_000_000, :rounded) == """

       Saves    So far  At least  Use    Folder
    137.0 MB  137.0 MB  112.4 MB  quick  it/
    114.1 MB  251.1 MB  218.3 MB  quick  clients/

    Enough for 200.0 MB: compressing 2 folders frees at least 218.3 MB.

    """
}

// The table's lines below its headings, each with single spaces.
fn top_lines(drive: Drive, count: Int) -> List<Text> {
  listed = Inventory { folders: drive.folders, size: drive.size(), problems: [] }
  found = findings_for(drive, drive.size())
  lines_for(listed, found, :bytes, Top { count })[1..]
    .map(line => line.filter(cell => cell != "").join(" "))
}

fn two_known_and_two_unknown() -> Drive {
  var drive = Drive {}
  drive.add(:unreadable, [7000])
  drive.add(:chance(100), [100])
  drive.add(:chance(100), [0])
  drive.add(:chance(100), [200])
  drive
}

test "unknown folders that are cut are still unknown, and get no recommendation" {
  drive = two_known_and_two_unknown()
  expect top_lines(drive, 1) == [
    "200 200 180 90% exact 200 100% exact thorough 3/",
    "7000 0 unknown unknown - 2 unknown folders",
    "100 100 90 90% exact 100 100% exact thorough 1 other folder",
    "300 300 270 90% exact 300 100% exact thorough total of known",
  ]

  expect top_lines(drive, 2)[2..3] == ["7000 0 unknown unknown - 2 other folders"]
  expect top_lines(drive, 3)[2..4]
    == ["7000 0 unknown unknown - 0/", "0 0 unknown unknown - 1 other folder"]
}

test "a line is partial just if one of its own folders is, and so is the total" {
  var drive = two_known_and_two_unknown()
  (folder, line) = each((0, 1), (1, 2), (2, 1), (3, 0))
  drive.folders[folder].is_partial = true
  for i, words in top_lines(drive, 1) {
    expect words.contains("partial") == (i == line or i == 3)
    expect not (words.contains("partial") and words.contains("exact"))
  }
}

test "a long count of other folders has commas" {
  lines = top_lines(made_up.like_folders(:chance(100), 1212, [(10, 1)]), 10)
  expect lines.size == 12 and lines[10].ends_with(" thorough 1,202 other folders")
}
