// Runs the real main on drives that have sparse files, or might seem to.

import file_details
import io
import server/scenarios { CommandResult, run_command, write_file }
import ./contents { prose, zeros }
import ./main { Place, ledger, with_books, with_machine, with_odd_disk }
import ./oddities { Oddity }

// A file has this much data, and a hole of this size. They fall on both sides of each edge of the
// rule for sparse files.
type DataBlocks = Int where it is 0 | 10 | 17_000 | 18_000
type Hole = Int where it is 0 | 999_999 | 1_000_000 | 1_023_999 | 1_024_000 | 3_000_000
type HoledFiles = List<(Place, DataBlocks, Hole, Bool)> where it.size <= 4

test "any sparse file is left out as a link is, is counted once, and marks the verdict" (
  files: HoledFiles,
  need: u16,
) with scenarios {
  set_time_limit(120s)
  holes = Oddity.takes(Map.of(files, ((_, blocks, hole, _)) => (512 * blocks + hole, Int(blocks))))
  with_odd_disk(holes, () => {
    for drive in ["real", "linked"] {
      for place in Place.all { write_file("{drive}/{place.name}/note.txt", prose(300)) }
    }

    var count = 0, lengths = 0, spaces = 0
    for i, (place, blocks, hole, has_two_names) in files {
      space = 512 * blocks
      path: Path = "real/{place.name}/{i}.img"
      io.save(path, zeros(space + hole))
      if has_two_names {
        file_details.make_hard_link(path, "real/{place.name}/{i}.same")
      }

      if hole >= 1_000_000 and space <= 9 * hole {
        (count, lengths, spaces) = (count + 1, lengths + space + hole, spaces + space)
        file_details.make_symlink("note.txt", "linked/{place.name}/{i}.img")
      } else {
        file_details.make_hard_link(path, "linked/{place.name}/{i}.img")
      }
    }

    var expected = run_command("linked --bytes --budget 40%").stdout
    expect not expected.contains("sparse")
    if count > 0 {
      expected.add("Left out as sparse: {count.with_noun("file")} of {lengths.with_noun("byte")}, ")
      expected.add("taking {spaces.with_noun("byte")} on the disk.\n")
    }

    expect run_command("real --bytes --budget 40%") == CommandResult { stdout: expected }

    // Whichever verdict it is, it's marked just if a file was left out.
    [real, linked] = ["real", "linked"].map(drive => {
      report = run_command("{drive} --bytes --budget 900 --cluster 1 --need {Int(need) + 1}").stdout
      "{report.lines().last() else panic("there's a verdict")}"
    }) else panic("there are two runs")

    expect real == if count > 0 { linked.replace(":", " (without sparse files):") } else { linked }
  })
}

test "a verdict says if it leaves out sparse files" with scenarios {
  holes = Oddity.takes(Map.of_pairs([(2_000_000, 16)]))
  with_odd_disk(holes, () => {
    write_file("drive/vm/disk.img", zeros(2_000_000))
    expect run_command("drive --need 50MB").stdout.ends_with(
      "\nNot enough for 50.0 MB (without sparse files): compression frees at most 0 B.\n"
    )
    expect not run_command("drive --need 50MB --with-sparse").stdout.contains("sparse")

    write_file("drive/books/ledger.csv", ledger(months: 13))
    io.make_folders("drive/lost+found")
    is_partial = each(false, true)
    if is_partial { file_details.chmod("drive/lost+found", 0) }
    mark = if is_partial { "(partial, without sparse files)" } else { "(without sparse files)" }
    (options, verdict) = each(
      ("--need 8kB", "Enough for 8.0 kB {mark}: compressing 1 folder frees at least 8.2 kB."),
      ("--need 9kB", "Not enough for 9.0 kB {mark}: compression frees at most 8.2 kB."),
      (
        "--need 1 -b 0",
        "Can't tell for 1 B {mark}: compression frees 0 B to 8.7 kB. Try a larger budget.",
      ),
    )

    expect run_command("drive {options}").stdout.ends_with("\n{verdict}\n")
  })
}

test "zeros that are really on the disk are measured" with scenarios {
  with_machine(() => {
    write_file("drive/vm/disk.img", zeros(600))
    write_file("drive/vm/new/empty.log", "")
    expected = """
      Size  Read  Quick saves    %  Range  Thorough saves    %  Range  Use    Folder
       600   600          592  98%  exact             592  98%  exact  quick  vm/
         0     0      unknown                     unknown              -      vm/new/
       600   600          592  98%  exact             592  98%  exact  quick  total

      Read 600 bytes of 600 bytes, within a budget of 600 bytes.

      """

    expect run_command("drive -b 100% --bytes") == CommandResult { stdout: expected }
  })
}

test "--with-sparse changes nothing on a drive with no sparse files" with scenarios {
  with_books(() => {
    option = each("", "--with-sparse")
    whole = """
      Size  Read  Quick saves    %  Range  Thorough saves    %  Range  Use      Folder
       672   672          583  86%  exact             585  87%  exact  quick    books/
         6     6            0   0%  exact               0   0%  exact  neither  notes/
       678   678          583  85%  exact             585  86%  exact  quick    total

      Read 678 bytes of 678 bytes, within a budget of 678 bytes.

      """

    expect run_command("drive --bytes -b 100% {option}") == CommandResult { stdout: whole }

    some_of_it = """
      Size  Read  Quick saves    %  Range  Thorough saves    %  Range  Use    Folder
       672   672          583  86%  exact             585  87%  exact  quick  books/
         6     0      unknown                     unknown              -      notes/
       672   672          583  86%  exact             585  87%  exact  quick  total of known

      Read 672 bytes of 678 bytes, within a budget of 672 bytes.
      The total leaves out 6 bytes in 1 folder with no samples.

      """

    expect run_command("drive --bytes -b 672 {option}") == CommandResult { stdout: some_of_it }

    nothing = """
       Size  Read  Quick saves  %  Range  Thorough saves  %  Range  Use  Folder
      672 B   0 B      unknown                   unknown            -    books/
        6 B   0 B      unknown                   unknown            -    notes/
        0 B   0 B      unknown                   unknown            -    total of known

      Read 0 B of 678 B, within a budget of 0 B.
      The total leaves out 678 B in 2 folders with no samples.

      """

    expect run_command("drive {option} -b 0") == CommandResult { stdout: nothing }
    expect run_command("missing {option}")
      == CommandResult { exit_code: 2, stderr: "savings: \"missing\": no such file or folder\n" }
  })
}
