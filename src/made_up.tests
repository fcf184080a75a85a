// Drives that exist only as numbers, so that a test can survey gigabytes in a moment.

import random
import ./clusters { Cluster }
import ./coders { Coder, Savings }
import ./findings { Findings }
import ./groups { Block }
import ./inventory { File, Folder }
import ./survey { Request, Survey }

// How a folder's blocks shrink. Unless a case says otherwise, the quick coder saves nine tenths of
// what the thorough one does.
pub type Mix =
  | steady           // each block saves about 60%, or less if it's short
  | locked(Percent)  // the same, but this percentage of the files can't be read
  | unreadable
  | chance(Percent)  // this percentage of the blocks vanish, and the others don't shrink
  | either           // half of the blocks vanish, and each coder has its own luck
  | hidden(Percent)  // all blocks vanish, except that the quick coder can't shrink this percentage
  | by_file          // each file has a share of its own
  | at_least(Size)   // blocks of at least this size vanish, and the others don't shrink
  | under(Size)      // the other way around
  | sorts(Sorts)

// A folder's first `count` files save one percentage, and the rest another. Each block that shrinks
// saves up to `wobble` bytes less than that. If `first` is none, those files can't be read.
pub data Sorts { count: Size, first: Percent?, rest: Percent, wobble: u8 = 0 }
pub type Percent = Int where 0 <= it <= 100

fn Mix.is_readable(self) -> Bool {
  self is not (:locked(_) | :unreadable | :sorts(Sorts { first: none, .. }))
}

// What the block saves in bytes, or none if it can't be read. It's the same each time.
fn Mix.savings(self, block: Block) -> Savings? {
  size = block.size
  var of_file = random.stream(block.folder, block.file)
  var of_block = random.stream(of_file.next(), block.at)
  match self {
    :steady => saving(size, size * (3 * u64(size).bit_width() + of_block.below(15)) / 100)
    :locked(files) => if of_file.below(100) < files { none } else { Mix.steady.savings(block) }
    :unreadable => none
    :chance(blocks) => saving(size, size * Int(of_block.below(100) < blocks))
    :either => Savings { size, thorough: size * of_block.below(2), quick: size * of_block.below(2) }
    :hidden(blocks) => Savings {
      size,
      quick: size * Int(of_block.below(100) >= blocks),
      thorough: size,
    }
    :by_file => saving(size, size * of_file.below(101) / 100)
    :at_least(length) => saving(size, size * Int(size >= length))
    :under(length) => saving(size, size * Int(size < length))
    :sorts(sorts) => {
      percent = if block.file < sorts.count { try sorts.first } else { sorts.rest }
      saving(size, max(size * percent / 100 - of_block.below(Int(sorts.wobble) + 1), 0))
    }
  }
}

fn saving(size: Size, thorough: Size) -> Savings {
  Savings { size, quick: thorough * 9 / 10, thorough }
}

pub data Drive {
  folders: List<Folder> = [],
  mixes: List<Mix> = [],
  cluster: Cluster = clusters.one_byte,
}

pub fn Drive.add(edit self, mix: Mix, sizes: [Size]) {
  files = sizes.map(size => File { path: "file", size })
  @folders.push(Folder { path: "{@folders.size}", files })
  @mixes.push(mix)
}

pub fn Drive.size(self) -> Size { @folders.sum(folder => folder.files.sum(file => file.size)) }

pub fn Drive.savings(self, block: Block) -> Savings? {
  Savings { size, quick, thorough } = try @mixes[block.folder].savings(block)
  Savings { size, quick: @in_clusters(size, quick), thorough: @in_clusters(size, thorough) }
}

// Even a block that vanishes keeps a cluster, unless those are single bytes.
fn Drive.in_clusters(self, size: Size, saving: Size) -> Size {
  if @cluster.size == 1 { saving } else { @cluster.freed(size, max(size - saving, 1)) }
}

// Runs a survey to its end, and also returns all that it asked for.
pub fn Drive.survey(self, budget: Size, seed: Int = 1) -> (Survey, List<Request>) {
  var run = Survey.new(@folders, budget, seed), requests = List<Request>()
  loop {
    round = run.next_round()
    if round.is_empty() { return (run, requests) }
    for request in round { run.record(request, @savings(request.block)) }
    requests.extend(round)
  }
}

pub fn findings_for(drive: Drive, budget: Size, seed: Int = 1) -> Findings {
  findings.of(drive.folders, drive.survey(budget, seed).0, drive.cluster)
}

// Surveys the drive with this many seeds, each on a budget of these thousandths of its size.
pub fn reports_on(drive: Drive, thousandths: Int, runs: Size) -> List<Findings> {
  List.filled_by(runs, seed => findings_for(drive, drive.size() * thousandths / 1000, seed))
}

// What the coder really saves in each folder, if blocks that can't be read save this percentage.
pub fn truths_of(drive: Drive, coder: Coder = :thorough, unreadable_percent: Int = 0) -> List<Int> {
  var truths = List.filled(drive.folders.size, 0)
  for i, folder in drive.folders {
    for position, file in folder.files {
      for at in 0..file.size by 65536 {
        block = Block { folder: i, file: position, at, size: min(file.size - at, 65536) }
        truths[i] += drive.savings(block).map(savings => savings.by(coder))
          else (block.size * unreadable_percent / 100)
      }
    }
  }

  truths
}

// The folders are all alike. Each has files of these sizes, in these numbers.
pub fn like_folders(mix: Mix, folders: Int, files: [(Size, Size)]) -> Drive {
  sizes = files.flat_map(((size, count)) => List.filled(count, size))
  var drive = Drive {}
  for _ in 0..folders { drive.add(mix, sizes) }
  drive
}

// The folders are all alike, and the seed draws what they hold: two sorts of file, of one length.
pub fn drawn_like_folders(seed: Int, folders: Int) -> Drive {
  var rng = random.new(seed)
  percents = rng.sample<Percent>([0, 2, 10, 30, 80, 90, 99], 2)
  files = rng.between(5, 20)
  sorts = Sorts {
    count: rng.between(1, files / 2),
    first: percents[0],
    rest: percents[1],
    wobble: u8(5 * rng.below(2)),
  }

  like_folders(:sorts(sorts), folders, [(rng.between(500, 65_536), files)])
}

// The folders differ, since each file's size is drawn by itself. The sizes are spread evenly over
// the powers of two from 256 bytes to 2 MiB.
pub fn assorted_folders(mix: Mix, folders: Int, files: Size) -> Drive {
  var rng = random.new(folders), drive = Drive {}
  for _ in 0..folders {
    drive.add(mix, List.filled_by(files, _ => {
      F64(2).pow(8.0 + 13.0 * rng.float()).to_int_clamped(1, 1 << 21)
    }))
  }

  drive
}

// A few folders for a test to generate. There are few lengths, so that they often tie.
pub type SmallContents = List<(Mix, List<Length>)> where it.size <= 8
pub type Length = Int where it is 0 | 100 | 5000 | 20_000 | 200_000

// The folders have these contents, except that every file can be read.
pub fn readable_drive(contents: SmallContents, has_clusters: Bool) -> Drive {
  var drive = Drive { cluster: Cluster { size: if has_clusters { 4096 } else { 1 } } }
  for (mix, sizes) in contents {
    readable: Mix = if mix.is_readable() { mix } else { :either }
    drive.add(readable, sizes.map(size => Size(size)))
  }

  drive
}
