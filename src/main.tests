// These tests run the real main on a simulated machine. So do those in need.tests, top.tests and
// sparse.tests, which share these fixtures.

import file_details
import unix { FileInfo }
import server/scenarios { CommandResult, main_host, read_file_bytes, run_command, write_file }
import ./coders { Coder }
import ./contents { noise, prose, zeros }
import ./inflate { inflate }
import ./oddities { Oddity }

pub type Place = top | left | right
type Filling = words | random | blank
type Length = empty | short(u8) | medium(u16) | around_a_block(u8)
type Files = List<(Place, Filling, Length)> where it.size <= 5

pub type ClusterBits = Int where 0 <= it <= 16

pub type Budgeted = Int where 0 <= it <= 300_000

const minutes: [u8] = embed "samples/minutes.txt"

// Each month is 672 bytes.
pub fn ledger(months: Size = 1) -> Text {
  List
    .filled_by(28, day => "2026-03-{(day + 1).zero_pad(2)},rent,1200.00\n")
    .join("")
    .repeat(months)
}

fn office_files() -> List<(Text, List<u8>)> {
  [
    ("drive/letters/minutes.txt", prose(150_000)),
    ("drive/letters/note.txt", prose(300)),
    ("drive/photos/party.jpg", noise(70_000)),
    ("drive/scans/blank.bmp", zeros(65_536)),
  ]
}

// The machine starts with no drive.
pub fn with_machine(scene: fn()) { scenarios.run(main, autostart: false, scene) }

pub fn with_odd_disk(oddity: Oddity, scene: fn()) {
  scenarios.run(() => with FileInfo = oddity { main() }, autostart: false, scene)
}

pub fn with_office(scene: fn()) {
  with_machine(() => {
    for (path, bytes) in office_files() { write_file(path, bytes) }
    scene()
  })
}

pub fn with_books(scene: fn()) {
  with_machine(() => {
    write_file("drive/books/ledger.csv", ledger())
    write_file("drive/notes/hi.txt", "Hello\n")
    scene()
  })
}

// Each folder has 100 files of 40 bytes. Some of them shrink, and the rest don't.
pub fn with_close_race(scene: fn()) {
  with_machine(() => {
    for (folder, shrinking) in [("a", 70), ("b", 75), ("c", 80), ("d", 20)] {
      for i in 0..100 {
        bytes = if i < shrinking { List.filled(40, u8('-')) } else { noise(40, seed: i) }
        write_file("drive/{folder}/{i.zero_pad(3)}.txt", bytes)
      }
    }

    scene()
  })
}

// The words of the row for this folder, or for the total.
fn row_of(report: Str, name: Str) -> Text {
  line = report.lines().first_where(line => line.ends_with("  {name}")) else panic("no such row")
  line.words().list().join(" ")
}

// Packs the file as a compressing disk would, and checks that each block can be unpacked.
fn real_saving(coder: Coder, bytes: [u8], cluster: Size) -> Int {
  var clusters_freed = 0
  for block in bytes.chunks(65_536) {
    packed = coder.pack(block) else continue
    expect inflate(packed) == block
    clusters_freed += block.chunks(cluster).count() - packed.chunks(cluster).count()
  }

  clusters_freed * cluster
}

// Drives that are read whole

test "a small drive is read whole" with scenarios {
  with_office(() => {
    expected = """
          Size      Read  Quick saves    %  Range  Thorough saves    %  Range  Use       Folder
      150.3 kB  150.3 kB     114.8 kB  76%  exact        124.4 kB  82%  exact  thorough  letters/
       70.0 kB   70.0 kB          0 B   0%  exact             0 B   0%  exact  neither   photos/
       65.5 kB   65.5 kB      65.5 kB  99%  exact         65.5 kB  99%  exact  quick     scans/
      285.8 kB  285.8 kB     180.3 kB  63%  exact        189.8 kB  66%  exact  thorough  total

      Read 285.8 kB of 285.8 kB, within a budget of 20.0 MB.

      """

    expect run_command("drive") == CommandResult { stdout: expected }
  })
}

test "prose is worth the thorough coder, and one repeated byte isn't" with scenarios {
  with_machine(() => {
    write_file("drive/letters/minutes.txt", minutes)
    write_file("drive/logs/rule.log", "-".repeat(66_236))
    expected = """
       Size   Read  Quick saves    %  Range  Thorough saves    %  Range  Use       Folder
       6965   6965         5224  75%  exact            5575  80%  exact  thorough  letters/
      66236  66236        66149  99%  exact           66149  99%  exact  quick     logs/
      73201  73201        71373  97%  exact           71724  97%  exact  quick     total

      Read 73,201 bytes of 73,201 bytes, within a budget of 73,201 bytes.

      """

    expect run_command("drive -b 100% --bytes") == CommandResult { stdout: expected }
  })
}

test "a budget that covers everything gives the real packed sizes" (
  files: Files,
  cluster_bits: ClusterBits,
) with scenarios {
  set_time_limit(120s)
  with_machine(() => {
    write_file("drive/top/first", "x")
    var stored: List<(Place, List<u8>)> = [(:top, copy "x".bytes)]
    for i, (place, filling, length) in files {
      size = match length {
        :empty => 0
        :short(n) => Int(n)
        :medium(n) => Int(n)
        :around_a_block(n) => 65_535 + Int(n)
      }

      (extension, bytes) = match filling {
        :words => ("txt", prose(size, seed: i))
        :random => ("jpg", noise(size, seed: i))
        :blank => ("txt", zeros(size))
      }

      write_file("drive/{place.name}/{i}.{extension}", bytes)
      stored.push((place, bytes))
    }

    budget = stored.sum(file => file.1.size)
    for (option, cluster) in [("", 1), ("--cluster {1 << cluster_bits}", 1 << cluster_bits)] {
      report = run_command("drive --bytes --budget {budget} {option}").stdout
      for place in Place.all {
        own = stored.filter(file => file.0 == place).map(file => file.1)
        size = own.sum(bytes => bytes.size)
        if size == 0 { continue }

        [quick, thorough] = Coder.all.map(coder => {
          saved = own.sum(bytes => real_saving(coder, bytes, cluster))
          "{saved} {100 * saved / size}% exact"
        }) else panic("there are two coders")

        expect row_of(report, "{place.name}/").starts_with("{size} {size} {quick} {thorough} ")
      }
    }
  })
}

test "no file is changed" with scenarios {
  with_office(() => {
    var changes_before = 0
    main_host().edit_disk(disk => { changes_before = disk.changes_tried })
    expect run_command("drive --budget {each("50%", "100%")}").exit_code == 0
    main_host().edit_disk(disk => { expect disk.changes_tried == changes_before })
    for (path, bytes) in office_files() { expect read_file_bytes(path) == bytes }
  })
}

// Drives that are sampled

test "a folder with no samples is unknown, and gets no recommendation" with scenarios {
  with_office(() => {
    // Only the note is small enough.
    report = run_command("drive --budget 4000").stdout
    expect row_of(report, "photos/") == "70.0 kB 0 B unknown unknown - photos/"
    expect row_of(report, "scans/") == "65.5 kB 0 B unknown unknown - scans/"
    expect report.ends_with("The total leaves out 135.5 kB in 2 folders with no samples.\n")

    nothing = run_command("drive --budget 0").stdout
    expect row_of(nothing, "letters/") == "150.3 kB 0 B unknown unknown - letters/"
    expect row_of(nothing, "total of known") == "0 B 0 B unknown unknown - total of known"
  })
}

test "a folder with one sample has a range that rules out only what was measured" with scenarios {
  with_machine(() => {
    for i in 0..10 { write_file("drive/books/{i}.csv", ledger()) }
    expected = """
      Size  Read  Quick saves    %  Range     Thorough saves    %  Range     Use    Folder
      6720   672         5830  86%  583-6631            5850  87%  585-6633  quick  books/
      6720   672         5830  86%  583-6631            5850  87%  585-6633  quick  total

      Read 672 bytes of 6,720 bytes, within a budget of 672 bytes.
      Each range holds the true saving at least 19 times in 20.

      """

    expect run_command("drive -b 10% --bytes") == CommandResult { stdout: expected }
  })
}

test "a drive that's half read has estimates with ranges" with scenarios {
  with_close_race(() => {
    expected = """
       Size  Read  Quick saves    %  Range      Thorough saves    %  Range      Use    Folder
       4000  2240         2375  59%  1998-2734            2375  59%  1998-2734  quick  a/
       4000  2000         2870  71%  2491-3197            2870  71%  2491-3197  quick  b/
       4000  2040         2676  66%  2282-3032            2676  66%  2282-3032  quick  c/
       4000  1720          407  10%  175-827               407  10%  175-827    quick  d/
      16000  8000         8328  52%  7532-9127            8328  52%  7532-9127  quick  total

      Read 8,000 bytes of 16,000 bytes, within a budget of 8,000 bytes.
      Each range holds the true saving at least 19 times in 20.

      """

    expect run_command("drive -b 50% --bytes --seed 7") == CommandResult { stdout: expected }
  })
}

test "a seed repeats its report, and another seed draws other samples" with scenarios {
  with_office(() => {
    reports =
      [1, 1, 2, 3, 4].map(seed => run_command("drive -b 64KiB --bytes --seed {seed}").stdout)
    expect reports[0] == reports[1] and Set.of(reports).size > 1
  })
}

// What can't be listed or read

test "a file that can't be listed is named, and its folder and the total are partial"
    with scenarios {
  with_office(() => {
    main_host().edit_disk(disk => { disk.denied = ["drive/letters/note.txt"] })
    result = run_command("drive --bytes")
    expect result.exit_code == 1
    expect result.stderr == "savings: couldn't read \"letters/note.txt\": access is denied\n"
    expect row_of(result.stdout, "letters/")
      .starts_with("150000 150000 114677 76% partial 124222 82% partial ")
    expect row_of(result.stdout, "photos/") == "70000 70000 0 0% exact 0 0% exact neither photos/"
    expect row_of(result.stdout, "total")
      == "285536 285536 180135 63% partial 189680 66% partial thorough total"
    expect not result.stdout.contains("exact  thorough  total")
    expect result.stdout.ends_with("A partial row leaves out files that couldn't be listed.\n")
  })
}

test "a folder that can't be listed doesn't look like an empty one" with scenarios {
  with_office(() => {
    io.make_folders("drive/empty")
    file_details.chmod("drive/scans", 0)
    report = run_command("drive").stdout
    expect row_of(report, "empty/") == "0 B 0 B unknown unknown - empty/"
    expect row_of(report, "scans/") == "0 B 0 B unknown partial unknown partial - scans/"
  })
}

test "a locked lost+found leaves the total its range" with scenarios {
  with_office(() => {
    (option, total) = each(
      ("", "285.8 kB 220.0 kB 180.3 kB 63% 45-69% partial 189.8 kB 66% 47-71% partial"),
      (
        "--bytes",
        "285836 220000 180318 63% 130006-195842 partial 189826 66% 135349-201185 partial",
      ),
    )

    io.make_folders("drive/lost+found")
    file_details.chmod("drive/lost+found", 0)
    result = run_command("drive --budget 220kB {option}")
    expect row_of(result.stdout, "total") == "{total} thorough total"
    expect result.exit_code == 1
    expect result.stdout.ends_with("A partial row leaves out files that couldn't be listed.\n")
  })
}

test "a file that's listed and then can't be read is named, and may save anything" with scenarios {
  with_office(() => {
    file_details.chmod("drive/letters/note.txt", 0)
    result = run_command("drive --bytes")
    expect result.exit_code == 1
    expect result.stderr == "savings: couldn't read \"letters/note.txt\": access is denied\n"
    expect row_of(result.stdout, "letters/")
      == "150300 150000 114677 76% 114677-114977 124222 82% 124222-124522 thorough letters/"
    expect row_of(result.stdout, "total")
      == "285836 285536 180135 63% 180135-180435 189680 66% 189680-189980 thorough total"
  })
}

test "every problem is named once, whether it came in listing or in reading" with scenarios {
  with_office(() => {
    file_details.chmod("drive/scans", 0)
    file_details.chmod("drive/letters/minutes.txt", 0)
    file_details.chmod("drive/photos/party.jpg", 0)
    result = run_command("drive")
    expect result.exit_code == 1
    expect result.stderr.lines().sorted() == [
      "savings: couldn't read \"letters/minutes.txt\": access is denied",
      "savings: couldn't read \"photos/party.jpg\": access is denied",
      "savings: couldn't read \"scans\": access is denied",
    ]
  })
}

// --depth and --cluster

test "deeper folders can be counted together" with scenarios {
  with_office(() => {
    expect row_of(run_command("drive --depth 0 --bytes").stdout, "./").starts_with("285836 285836 ")
  })
}

test "the top's own files and a hidden folder have rows, which --depth 0 counts together"
    with scenarios {
  with_machine(() => {
    write_file("drive/hi.txt", "Hello\n")
    write_file("drive/.old/rule.txt", "-".repeat(700))
    write_file("drive/clients/ann/ledger.csv", ledger())
    apart = """
        Size    Read  Quick saves    %  Range  Thorough saves    %  Range  Use      Folder
         6 B     6 B          0 B   0%  exact             0 B   0%  exact  neither  ./
       700 B   700 B        692 B  98%  exact           692 B  98%  exact  quick    .old/
       672 B   672 B        583 B  86%  exact           585 B  87%  exact  quick    clients/ann/
      1.4 kB  1.4 kB       1.3 kB  92%  exact          1.3 kB  92%  exact  quick    total

      Read 1.4 kB of 1.4 kB, within a budget of 20.0 MB.

      """

    expect run_command("drive") == CommandResult { stdout: apart }

    together = """
      Size  Read  Quick saves    %  Range  Thorough saves    %  Range  Use    Folder
      1378  1378         1275  92%  exact            1277  92%  exact  quick  ./
      1378  1378         1275  92%  exact            1277  92%  exact  quick  total

      Read 1,378 bytes of 1,378 bytes, within a budget of 1,048,576 bytes.

      """

    expect run_command("drive -d 0 -b 1MiB --bytes") == CommandResult { stdout: together }
  })
}

test "--cluster counts savings in whole clusters, and says so" with scenarios {
  with_books(() => {
    expected = """
       Size   Read  Quick saves    %  Range  Thorough saves    %  Range  Use      Folder
      672 B  672 B        512 B  76%  exact           512 B  76%  exact  quick    books/
        6 B    6 B          0 B   0%  exact             0 B   0%  exact  neither  notes/
      678 B  678 B        512 B  75%  exact           512 B  75%  exact  quick    total

      Read 678 B of 678 B, within a budget of 678 B.
      Savings are in whole clusters of 512 bytes.

      """

    expect run_command("drive -b 100% --cluster 512") == CommandResult { stdout: expected }
    expect run_command("drive --cluster 1") == run_command("drive")
  })
}

test "the line on clusters comes straight after the one on what was read" with scenarios {
  with_office(() => {
    expect run_command("drive -b 220kB --cluster 64KiB").stdout.lines().last_items(3) == [
      "Read 220.0 kB of 285.8 kB, within a budget of 220.0 kB.",
      "Savings are in whole clusters of 65,536 bytes.",
      "Each range holds the true saving at least 19 times in 20.",
    ]
  })
}

test "nothing is saved if a cluster is as long as a block" with scenarios {
  with_machine(() => {
    write_file("drive/books/ledger.csv", ledger(months: 13))
    expected = """
        Size    Read  Quick saves   %  Range  Thorough saves   %  Range  Use      Folder
      8.7 kB  8.7 kB          0 B  0%  exact             0 B  0%  exact  neither  books/
      8.7 kB  8.7 kB          0 B  0%  exact             0 B  0%  exact  neither  total

      Read 8.7 kB of 8.7 kB, within a budget of 8.7 kB.
      Savings are in whole clusters of 65,536 bytes.

      Not enough for 1 B: compression frees at most 0 B.

      """

    expect run_command("drive -b 100% --cluster 64KiB --need 1")
      == CommandResult { stdout: expected }
  })
}

// Wrong command lines

test "a wrong folder or option gives no report" with scenarios {
  with_office(() => {
    expect run_command("nowhere")
      == CommandResult { exit_code: 2, stderr: "savings: \"nowhere\": no such file or folder\n" }

    for arguments in [
      "", "drive/letters/note.txt", "drive -b lots", "drive -b 101%", "drive -d -1",
    ] {
      result = run_command(arguments)
      expect result.exit_code == 2 and result.stdout == "" and result.stderr != ""
    }

    expect run_command("drive -b 101%").stderr.contains("--budget")
  })
}

test "a wrong size gives no report, and its option is named" with scenarios {
  with_books(() => {
    (option, size) = each(
      ("--cluster", "3000"),
      ("--cluster", "0"),
      ("--cluster", "128KiB"),
      ("--need", "10%"),
      ("--need", "0"),
      ("--need", "-5"),
      ("--need", "lots"),
      ("--top", "0"),
      ("--top", "-1"),
      ("--top", "1.5"),
      ("--top", "1k"),
      ("--top", "lots"),
      ("--top", ""),
    )

    result = run_command("drive {option} {size}")
    expect result.exit_code == 2 and result.stdout == "" and result.stderr.contains(option)
  })
}
