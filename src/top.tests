// Runs the real main with --top.

import file_details
import server/scenarios { CommandResult, run_command, write_file }
import ./main { Budgeted, ledger, with_close_race, with_machine, with_office }

fn with_four_folders(scene: fn()) {
  with_machine(() => {
    write_file("drive/archive/2025.csv", ledger(months: 7))
    write_file("drive/books/ledger.csv", ledger(months: 13))
    write_file("drive/notes/hi.txt", "Hello\n")
    for name in ["1", "2"] { write_file("drive/receipts/{name}.txt", ledger()) }
    scene()
  })
}

test "--top shows the folders that save most, and sums up the others" with scenarios {
  with_four_folders(() => {
    expected = """
         Size     Read  Quick saves    %  Range  Thorough saves    %  Range  Use    Folder
       8.7 kB   8.7 kB       8.5 kB  97%  exact          8.6 kB  98%  exact  quick  books/
       4.7 kB   4.7 kB       4.5 kB  96%  exact          4.6 kB  97%  exact  quick  archive/
       1.4 kB   1.4 kB       1.2 kB  86%  exact          1.2 kB  86%  exact  quick  2 other folders
      14.8 kB  14.8 kB      14.2 kB  96%  exact         14.3 kB  97%  exact  quick  total

      Read 14.8 kB of 14.8 kB, within a budget of 14.8 kB.

      """

    expect run_command("drive -b 100% --top 2") == CommandResult { stdout: expected }
  })
}

test "if --top cuts nothing, the folders are still ranked" with scenarios {
  with_four_folders(() => {
    expected = """
         Size     Read  Quick saves    %  Range  Thorough saves    %  Range  Use      Folder
       8.7 kB   8.7 kB       8.5 kB  97%  exact          8.6 kB  98%  exact  quick    books/
       4.7 kB   4.7 kB       4.5 kB  96%  exact          4.6 kB  97%  exact  quick    archive/
       1.3 kB   1.3 kB       1.2 kB  86%  exact          1.2 kB  87%  exact  quick    receipts/
          6 B      6 B          0 B   0%  exact             0 B   0%  exact  neither  notes/
      14.8 kB  14.8 kB      14.2 kB  96%  exact         14.3 kB  97%  exact  quick    total

      Read 14.8 kB of 14.8 kB, within a budget of 14.8 kB.

      """

    expect run_command("drive -b 100% --top 4") == CommandResult { stdout: expected }
    expect run_command("drive -b 100% --top {each("5", "9".repeat(30))}").stdout == expected
  })
}

test "--top keeps ties in the order of their paths" with scenarios {
  with_machine(() => {
    write_file("drive/a/hi.txt", "Hello\n")
    for folder in ["b", "c", "d"] { write_file("drive/{folder}/ledger.csv", ledger()) }
    expected = """
      Size  Read  Quick saves    %  Range  Thorough saves    %  Range  Use    Folder
       672   672          583  86%  exact             585  87%  exact  quick  b/
       672   672          583  86%  exact             585  87%  exact  quick  c/
       678   678          583  85%  exact             585  86%  exact  quick  2 other folders
      2022  2022         1749  86%  exact            1755  86%  exact  quick  total

      Read 2,022 bytes of 2,022 bytes, within a budget of 2,022 bytes.

      """

    expect run_command("drive -b 100% --top 2 --bytes") == CommandResult { stdout: expected }
  })
}

test "--top ranks a folder by its larger saving, whatever its `Use`" with scenarios {
  with_machine(() => {
    orders =
      List.filled_by(40, i => i + 1).map(n => "{n},desk {7 * n % 13},chair {n * n % 11},paid\n")
    write_file("drive/forms/rule.txt", "-".repeat(700))
    write_file("drive/orders/desks.csv", orders.join(""))
    expected = """
      Size  Read  Quick saves    %  Range  Thorough saves    %  Range  Use    Folder
       920   920          689  74%  exact             707  76%  exact  quick  orders/
       700   700          692  98%  exact             692  98%  exact  quick  1 other folder
      1620  1620         1381  85%  exact            1399  86%  exact  quick  total

      Read 1,620 bytes of 1,620 bytes, within a budget of 1,620 bytes.

      """

    expect run_command("drive -b 100% --top 1 --bytes") == CommandResult { stdout: expected }
  })
}

test "--top ranks the rows that --depth gives" with scenarios {
  with_machine(() => {
    write_file("drive/books/ledger.csv", ledger(months: 2))
    for path in ["ann/1", "bob/2", "cat/3"] { write_file("drive/clients/{path}.csv", ledger()) }
    write_file("drive/notes/hi.txt", "Hello\n")
    expected = """
      Size  Read  Quick saves    %  Range  Thorough saves    %  Range  Use    Folder
      2016  2016         1749  86%  exact            1755  87%  exact  quick  clients/
      1350  1350         1238  91%  exact            1247  92%  exact  quick  2 other folders
      3366  3366         2987  88%  exact            3002  89%  exact  quick  total

      Read 3,366 bytes of 3,366 bytes, within a budget of 3,366 bytes.

      """

    expect run_command("drive -b 100% --top 1 --depth 1 --bytes")
      == CommandResult { stdout: expected }
  })
}

test "--top ranks by whole clusters if savings go by them" with scenarios {
  with_machine(() => {
    for i in 0..20 { write_file("drive/receipts/{i}.txt", ledger()) }
    write_file("drive/taxes/2025.csv", ledger(months: 7))
    (option, first) = each(("", "receipts/"), ("--cluster 4096", "taxes/"))
    expect run_command("drive --top 1 {option}").stdout.lines()[1].ends_with("  {first}")
  })
}

test "--top gives unknown folders their own line if known ones are cut too" with scenarios {
  with_machine(() => {
    for folder in ["a", "d", "e"] { write_file("drive/{folder}/new.log", "") }
    write_file("drive/b/ledger.csv", ledger())
    write_file("drive/c/rule.txt", "-".repeat(700))
    both_cut = """
      Size  Read  Quick saves    %  Range  Thorough saves    %  Range  Use    Folder
       700   700          692  98%  exact             692  98%  exact  quick  c/
         0     0      unknown                     unknown              -      3 unknown folders
       672   672          583  86%  exact             585  87%  exact  quick  1 other folder
      1372  1372         1275  92%  exact            1277  93%  exact  quick  total

      Read 1,372 bytes of 1,372 bytes, within a budget of 1,372 bytes.

      """

    expect run_command("drive -b 100% --bytes --top 1") == CommandResult { stdout: both_cut }

    unknown_cut = """
      Size  Read  Quick saves    %  Range  Thorough saves    %  Range  Use    Folder
       700   700          692  98%  exact             692  98%  exact  quick  c/
       672   672          583  86%  exact             585  87%  exact  quick  b/
         0     0      unknown                     unknown              -      a/
         0     0      unknown                     unknown              -      2 other folders
      1372  1372         1275  92%  exact            1277  93%  exact  quick  total

      Read 1,372 bytes of 1,372 bytes, within a budget of 1,372 bytes.

      """

    expect run_command("drive -b 100% --bytes --top 3") == CommandResult { stdout: unknown_cut }
  })
}

test "--top leaves like folders exact if they were read whole" with scenarios {
  with_machine(() => {
    for i in 0..3 { write_file("drive/pc{i}/ledger.csv", ledger()) }
    expected = """
      Size  Read  Quick saves    %  Range  Thorough saves    %  Range  Use    Folder
       672   672          583  86%  exact             585  87%  exact  quick  pc0/
       672   672          583  86%  exact             585  87%  exact  quick  pc1/
       672   672          583  86%  exact             585  87%  exact  quick  pc2/
      2016  2016         1749  86%  exact            1755  87%  exact  quick  total

      Read 2,016 bytes of 2,016 bytes, within a budget of 2,016 bytes.

      """

    expect run_command("drive -b 100% --bytes --top 3") == CommandResult { stdout: expected }
  })
}

test "--top widens the ranges in a close race, and a plan allows for that luck" with scenarios {
  with_close_race(() => {
    expected = """
       Size  Read  Quick saves    %  Range      Thorough saves    %  Range      Use    Folder
       4000  2000         2870  71%  2395-3287            2870  71%  2395-3287  quick  b/
       4000  2040         2676  66%  2180-3130            2676  66%  2180-3130  quick  c/
       8000  3960         2782  34%  2158-3841            2782  34%  2158-3841  quick  2 other folders
      16000  8000         8328  52%  7532-9127            8328  52%  7532-9127  quick  total

      Read 8,000 bytes of 16,000 bytes, within a budget of 8,000 bytes.
      Each range holds the true saving at least 19 times in 20.

      Saves  So far  At least  Use    Folder
       2870    2870      2283  quick  b/
       2676    5546      4651  quick  c/

      Enough for 4,000 bytes: compressing 2 folders frees at least 4,651 bytes.

      """

    expect run_command("drive -b 50% --bytes --seed 7 --top 2 --cluster 1 --need 4000")
      == CommandResult { stdout: expected }
  })
}

test "a plan names a folder that --top cut" with scenarios {
  with_four_folders(() => {
    expected = """
         Size     Read  Quick saves    %  Range  Thorough saves    %  Range  Use    Folder
       8.7 kB   8.7 kB       8.2 kB  93%  exact          8.2 kB  93%  exact  quick  books/
       6.1 kB   6.1 kB       4.1 kB  67%  exact          4.1 kB  67%  exact  quick  3 other folders
      14.8 kB  14.8 kB      12.3 kB  83%  exact         12.3 kB  83%  exact  quick  total

      Read 14.8 kB of 14.8 kB, within a budget of 14.8 kB.
      Savings are in whole clusters of 4,096 bytes.

       Saves   So far  At least  Use    Folder
      8.2 kB   8.2 kB    8.2 kB  quick  books/
      4.1 kB  12.3 kB   12.3 kB  quick  archive/

      Enough for 12.3 kB: compressing 2 folders frees at least 12.3 kB.

      """

    expect run_command("drive -b 100% --top 1 --need 12KiB") == CommandResult { stdout: expected }
  })
}

test "--top changes nothing from the total down, and no exit code" (
  budget: Budgeted,
  need: Budgeted,
  top: u8,
  seed: u8,
  is_locked: Bool,
) with scenarios {
  set_time_limit(120s)
  with_office(() => {
    if is_locked { file_details.chmod("drive/photos/party.jpg", 0) }
    common = "drive --bytes --budget {budget} --seed {seed} --need {need + 1}"
    [whole, short] = [common, "{common} --top {top % 4 + 1}"].map(arguments => {
      result = run_command(arguments)
      (rows, below) = result.stdout.cut_text("\n\n")
      total = rows.lines().last() else panic("there's a total")
      (total.words().list().join(" "), "{below else ""}", result.stderr, result.exit_code)
    }) else panic("there are two runs")

    expect short == whole
  })
}
