// Runs the real main with --need.

import file_details
import server/scenarios { CommandResult, run_command, write_file }
import ./contents { noise }
import ./main { Budgeted, ClusterBits, ledger, with_books, with_machine, with_office }

test "--need gives the fewest folders that free it, or says that none would" with scenarios {
  with_machine(() => {
    write_file("drive/archive/2025.csv", ledger(months: 7))
    write_file("drive/books/ledger.csv", ledger(months: 13))
    write_file("drive/copies/2025.csv", ledger(months: 7))
    for name in ["1", "2"] { write_file("drive/receipts/{name}.txt", ledger()) }
    enough = """
         Size     Read  Quick saves    %  Range  Thorough saves    %  Range  Use      Folder
       4.7 kB   4.7 kB       4.1 kB  87%  exact          4.1 kB  87%  exact  quick    archive/
       8.7 kB   8.7 kB       8.2 kB  93%  exact          8.2 kB  93%  exact  quick    books/
       4.7 kB   4.7 kB       4.1 kB  87%  exact          4.1 kB  87%  exact  quick    copies/
       1.3 kB   1.3 kB          0 B   0%  exact             0 B   0%  exact  neither  receipts/
      19.5 kB  19.5 kB      16.4 kB  84%  exact         16.4 kB  84%  exact  quick    total

      Read 19.5 kB of 19.5 kB, within a budget of 19.5 kB.
      Savings are in whole clusters of 4,096 bytes.

       Saves   So far  At least  Use    Folder
      8.2 kB   8.2 kB    8.2 kB  quick  books/
      4.1 kB  12.3 kB   12.3 kB  quick  archive/

      Enough for 12.3 kB: compressing 2 folders frees at least 12.3 kB.

      """

    expect run_command("drive -b 100% --need 12KiB") == CommandResult { stdout: enough }

    not_enough = """
       Size   Read  Quick saves    %  Range  Thorough saves    %  Range  Use      Folder
       4704   4704         4096  87%  exact            4096  87%  exact  quick    archive/
       8736   8736         8192  93%  exact            8192  93%  exact  quick    books/
       4704   4704         4096  87%  exact            4096  87%  exact  quick    copies/
       1344   1344            0   0%  exact               0   0%  exact  neither  receipts/
      19488  19488        16384  84%  exact           16384  84%  exact  quick    total

      Read 19,488 bytes of 19,488 bytes, within a budget of 19,488 bytes.
      Savings are in whole clusters of 4,096 bytes.

      Not enough for 16,385 bytes: compression frees at most 16,384 bytes.

      """

    expect run_command("drive -b 100% --bytes --need 16385") == CommandResult { stdout: not_enough }
  })
}

test "a plan goes beyond the recommended coders only if it has to" with scenarios {
  with_machine(() => {
    write_file("drive/books/ledger.csv", ledger())
    write_file("drive/notes/line.txt", "------------------------\n")
    for i in 0..16 {
      write_file("drive/notes/{i.zero_pad(2)}.txt", "Quick wax, fjords; nymph 12\n")
    }

    write_file("drive/tiny/hi.txt", "Hello\n")
    report = """
      Size  Read  Quick saves    %  Range  Thorough saves    %  Range  Use      Folder
       672   672          583  86%  exact             585  87%  exact  quick    books/
       473   473           20   4%  exact              20   4%  exact  neither  notes/
         6     6            0   0%  exact               0   0%  exact  neither  tiny/
      1151  1151          603  52%  exact             605  52%  exact  quick    total

      Read 1,151 bytes of 1,151 bytes, within a budget of 1,151 bytes.


      """

    first_try = """
      Saves  So far  At least  Use    Folder
        583     583       583  quick  books/

      Enough for 583 bytes: compressing 1 folder frees at least 583 bytes.

      """

    expect run_command("drive -b 100% --bytes --cluster 1 --need 583")
      == CommandResult { stdout: report + first_try }

    second_try = """
      Saves  So far  At least  Use       Folder
        585     585       585  thorough  books/
         20     605       605  quick     notes/

      Enough for 586 bytes: compressing 2 folders frees at least 605 bytes.

      """

    expect run_command("drive -b 100% --bytes --cluster 1 --need 586")
      == CommandResult { stdout: report + second_try }
  })
}

test "a need of just what like folders free takes them all" with scenarios {
  with_machine(() => {
    for folder in ["a", "b", "c"] {
      write_file("drive/{folder}/0.dat", "2026-03-01,rent,1200.00\n".repeat(375))
      write_file("drive/{folder}/1.dat", noise(1000))
    }

    expected = """
       Size   Read  Quick saves    %  Range  Thorough saves    %  Range  Use    Folder
      10000  10000         8192  81%  exact            8192  81%  exact  quick  a/
      10000  10000         8192  81%  exact            8192  81%  exact  quick  b/
      10000  10000         8192  81%  exact            8192  81%  exact  quick  c/
      30000  30000        24576  81%  exact           24576  81%  exact  quick  total

      Read 30,000 bytes of 30,000 bytes, within a budget of 30,000 bytes.
      Savings are in whole clusters of 4,096 bytes.

      Saves  So far  At least  Use    Folder
       8192    8192      8192  quick  a/
       8192   16384     16384  quick  b/
       8192   24576     24576  quick  c/

      Enough for 24,576 bytes: compressing 3 folders frees at least 24,576 bytes.

      """

    expect run_command("drive -b 100% --bytes --need 24576") == CommandResult { stdout: expected }
  })
}

test "folders that free nothing can't make up the last byte of a need" with scenarios {
  with_machine(() => {
    write_file("drive/a/log.txt", ledger(months: 13))
    for i in 0..3 { write_file("drive/p{i}/sealed.txt", noise(1000, seed: i)) }
    report = """
       Size   Read  Quick saves    %  Range  Thorough saves    %  Range  Use      Folder
       8736   8736         8192  93%  exact            8192  93%  exact  quick    a/
       1000   1000            0   0%  exact               0   0%  exact  neither  p0/
       1000   1000            0   0%  exact               0   0%  exact  neither  p1/
       1000   1000            0   0%  exact               0   0%  exact  neither  p2/
      11736  11736         8192  69%  exact            8192  69%  exact  quick    total

      Read 11,736 bytes of 11,736 bytes, within a budget of 11,736 bytes.
      Savings are in whole clusters of 4,096 bytes.


      """

    not_enough = """
      Not enough for 8,193 bytes: compression frees at most 8,192 bytes.

      """

    expect run_command("drive -b 100% --bytes --need 8193")
      == CommandResult { stdout: report + not_enough }

    enough = """
      Saves  So far  At least  Use    Folder
       8192    8192      8192  quick  a/

      Enough for 8,192 bytes: compressing 1 folder frees at least 8,192 bytes.

      """

    expect run_command("drive -b 100% --bytes --need 8192")
      == CommandResult { stdout: report + enough }
  })
}

test "a plan doesn't creep past what the drive frees on folders that were only guessed at"
    with scenarios {
  set_time_limit(120s)
  with_machine(() => {
    write_file("drive/a/log.txt", "2026-03-01,rent,1200.00\n".repeat(2731).first_bytes(65_536))
    for i in 0..100 {
      write_file("drive/p{i.zero_pad(3)}/photo.jpg", noise(65_536, seed: i))
      write_file("drive/p{i.zero_pad(3)}/sealed.txt", noise(4200, seed: i))
    }

    report = run_command("drive --budget 4MB --need 61450 --bytes").stdout
    expect report.contains("\nCan't tell for 61,450 bytes: compression frees 61,440 bytes to ")
  })
}

test "there's no telling if an unknown folder could make up the need" with scenarios {
  with_machine(() => {
    write_file("drive/books/ledger.csv", ledger(months: 13))
    write_file("drive/notes/ledger.csv", ledger(months: 7))
    expected = """
      Size  Read  Quick saves    %  Range  Thorough saves    %  Range  Use    Folder
      8736  8736         8192  93%  exact            8192  93%  exact  quick  books/
      4704     0      unknown                     unknown              -      notes/
      8736  8736         8192  93%  exact            8192  93%  exact  quick  total of known

      Read 8,736 bytes of 13,440 bytes, within a budget of 8,736 bytes.
      Savings are in whole clusters of 4,096 bytes.
      The total leaves out 4,704 bytes in 1 folder with no samples.

      Can't tell for 12,896 bytes: compression frees 8,192 bytes to 12,896 bytes. Try a larger budget.

      """

    expect run_command("drive -b 8736 --bytes --need 12896") == CommandResult { stdout: expected }
  })
}

test "a larger budget is advised if even a few bytes weren't covered" with scenarios {
  with_books(() => {
    expected = """
      Size  Read  Quick saves    %  Range  Thorough saves    %  Range  Use    Folder
       672   672          583  86%  exact             585  87%  exact  quick  books/
         6     0      unknown                     unknown              -      notes/
       672   672          583  86%  exact             585  87%  exact  quick  total of known

      Read 672 bytes of 678 bytes, within a budget of 672 bytes.
      The total leaves out 6 bytes in 1 folder with no samples.

      Can't tell for 590 bytes: compression frees 585 bytes to 591 bytes. Try a larger budget.

      """

    expect run_command("drive -b 672 --bytes --cluster 1 --need 590")
      == CommandResult { stdout: expected }
  })
}

test "a larger budget isn't advised if this one covers everything" with scenarios {
  with_machine(() => {
    for name in ["1", "2"] { write_file("drive/books/{name}.csv", ledger()) }
    file_details.chmod("drive/books/2.csv", 0)
    result =
      run_command("drive {each("--budget 100%", "--budget 1344", "")} --cluster 1 --need 1000")
    expect result.exit_code == 1
    expect result.stdout.lines().last()
      == "Can't tell for 1.0 kB: compression frees 585 B to 1.3 kB. Some files couldn't be read."
  })
}

test "whatever is locked, `Can't tell` ends with something that's so" with scenarios {
  set_time_limit(120s)
  with_books(() => {
    var listed = 0, is_unread = false
    for (folder, name, size) in [("books", "ledger.csv", 672), ("notes", "hi.txt", 6)] {
      (is_listed, is_readable) = each((true, true), (true, false), (false, true))
      if not is_readable { file_details.chmod("drive/{folder}/{name}", 0) }
      if is_listed { listed += size } else { file_details.chmod("drive/{folder}", 0) }
      is_unread = is_unread or not is_readable
    }

    for budget in [0, 6, 671, 672, 677, 678, 679] {
      for need in [1, 586, 678] {
        report = run_command("drive --cluster 1 --budget {budget} --need {need}").stdout
        cannot_tell = report.contains("Can't tell")
        expect report.ends_with(". Try a larger budget.\n") == (cannot_tell and budget < listed)
        if cannot_tell and budget >= listed {
          expect is_unread and report.ends_with(". Some files couldn't be read.\n")
        }
      }
    }
  })
}

test "a verdict says if it's partial, and leaves the exit code alone" with scenarios {
  with_office(() => {
    (options, verdict) = each(
      (
        "--need 100kB",
        "Enough for 100.0 kB (partial): compressing 1 folder frees at least 122.9 kB.",
      ),
      ("--need 1MB", "Not enough for 1.0 MB (partial): compression frees at most 122.9 kB."),
      (
        "--need 1 -b 0",
        "Can't tell for 1 B (partial): compression frees 0 B to 220.3 kB. Try a larger budget.",
      ),
    )

    file_details.chmod("drive/scans", 0)
    result = run_command("drive {options}")
    expect result.exit_code == 1 and result.stdout.lines().last_items(2) == ["", verdict]
  })
}

test "--need prints the same report above its verdict" (
  budget: Budgeted,
  need: Budgeted,
  seed: u8,
  cluster_bits: ClusterBits?,
) with scenarios {
  set_time_limit(120s)
  with_office(() => {
    common = "drive --bytes --budget {budget} --seed {seed}"
    option = if cluster_bits is some(bits) { "--cluster {1 << bits}" } else { "" }
    plain = run_command("{common} --cluster {1 << (cluster_bits else 12)}")
    judged = run_command("{common} {option} --need {need + 1}")
    expect judged.exit_code == 0 and judged.stdout.starts_with("{plain.stdout}\n")
  })
}
