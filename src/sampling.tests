import file_details
import system { Disk, FakeDisk }
import ./coders { Coder, block_size }
import ./contents { noise, prose }

fn office_disk() -> FakeDisk {
  var disk = FakeDisk.new()
  disk.files["drive/a/letter.txt"] = prose(2 * block_size + 500)
  disk.files["drive/b/photo.jpg"] = noise(block_size + 5000)
  disk
}

with Fs, Disk, FileInfo, FileControl = office_disk()

const drive_size = 3 * block_size + 5500

// Calls `meanwhile` after the drive is listed, and before it's read.
fn sample(budget: Size, meanwhile: fn() fails io.Error) -> Sampled {
  drive = io.Folder.open_to_read("drive")
  listed = inventory.list(drive, none, with_sparse: false)
  meanwhile()
  run(drive, listed.folders, budget, seed: 1, cluster: clusters.one_byte)
}

fn Sampled.total(self) -> Savings {
  var total = Savings.zero()
  for tally in @survey.tallies { total = total.plus(tally.total) }
  total
}

fn bytes_from_disk() -> Int {
  Disk.read_at.calls.sum(call => if call.result is :ok(size) { size } else { 0 })
}

test "no more than the budget comes from the disk" {
  budget = each(0, 499, 500, block_size, 100_000, drive_size - 1, drive_size, 1 << 56)
  sampled = sample(budget, () => {})
  got = bytes_from_disk()
  expect got <= budget and got == sampled.total().size
  expect (got == drive_size) == (budget >= drive_size)
}

test "each block is read from its own place" {
  blocks = prose(2 * block_size + 500)
    .chunks(block_size)
    .map(block => coders.measure(block, clusters.one_byte))
  expect sample(drive_size, () => {}).total() == Savings {
    size: drive_size,
    quick: blocks.sum(block => block.quick),
    thorough: blocks.sum(block => block.thorough),
  }
}

type Addition = Int where 0 <= it <= 2 * block_size

test "adding to the end of any file after it's listed changes nothing that's found" (
  additions: [Addition; 3],
  percent: u8,
) {
  set_time_limit(120s)
  Fs.files["drive/b/empty.log"] = []
  budget = drive_size * Int(percent) / 200
  quiet = sample(budget, () => {})
  busy = sample(budget, () => {
    for i, name in ["a/letter.txt", "b/photo.jpg", "b/empty.log"] {
      io.Folder.open_to_edit("drive").open_to_write(name).add(noise(additions[i]))
    }
  })

  expect busy.problems == []
  expect busy.survey.spent == quiet.survey.spent and busy.survey.tallies == quiet.survey.tallies
}

test "a file that's rewritten in place is measured as it's found" {
  rewritten = sample(drive_size, () => {
    io.open_to_write("drive/a/letter.txt").write_at(0, noise(2 * block_size + 500))
  })

  expect rewritten.problems == []
  expect rewritten.total() == Savings { size: drive_size, quick: 0, thorough: 0 }
}

type Mishap = denied | removed | one_byte_short | shrunk | made_link | made_pipe

test "a file that can't be read is one problem, and the rest go on" {
  path: Path = "drive/a/letter.txt"
  mishap = each(Mishap.all)
  sampled = sample(drive_size, () => {
    if mishap is :removed | :made_link | :made_pipe { io.remove(path) }
    match mishap {
      :denied => file_details.chmod(path, 0)
      :removed => {}
      :one_byte_short => io.save(path, prose(2 * block_size + 499))
      :shrunk => io.save(path, prose(block_size))
      :made_link => file_details.make_symlink("../b/photo.jpg", path)
      :made_pipe => file_details.make_pipe(path, 0o600)
    }
  })

  reason: system.FsError = match mishap {
    :denied => :denied
    :removed => :missing
    :one_byte_short | :shrunk => :changed
    :made_link => :link
    :made_pipe => :not_file
  }

  expect sampled.problems == [io.Error { path: "a/letter.txt", reason }]
  expect sampled.total().size == block_size + 5000
}

test "a read that fails isn't tried again" {
  Disk.read_at.answer_next(:failed(:other))
  sampled = sample(drive_size, () => {})
  expect sampled.problems.map(problem => problem.reason) == [:other]
  expect Disk.read_at.calls.size == 5 and bytes_from_disk() == drive_size - block_size
}
