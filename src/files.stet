// Files as the nodes know them, by exact names, and the disks that hold their records.
import fnv
import splitmix

pub type File =
  | plain(name: Text)
  | generation(group: Text, number: Int)
  | temporary(name: Text)  // It's kept on the disk of the server that runs its job.

pub File is Shown {
  fn text(self) -> Text {
    match self {
      :plain(name) => name
      :generation(group, number) => "{group}.G{number.zero_pad(4)}"
      :temporary(name) => "&&{name}"
    }
  }
}

// A record is a number that stands for its contents.
pub type Record = u64

pub type Lengths = Map<File, Size>

// The length to cut each file back to, or none to remove it.
pub type Restores = Map<File, Size?>

pub data Summary { length: Size, checksum: u64 }

pub type Disk { pub readonly files: Map<File, List<Record>> }

// Makes a disk whose files have these lengths, and each its own made-up records.
pub fn Disk.new(lengths: Lengths) -> Disk {
  var files = Map<File, List<Record>>()
  for file, length in lengths {
    files[file] = make_records(file, seed: 0, from: 0, to: length)
  }

  Disk { files }
}

pub type Operation =
  | read(File)
  | create(File)  // It starts empty.
  | append(File, Frozen<List<Record>>)
  | restore(Restores)

pub type Outcome = checksum(u64) | length(File, Size) | restored

pub fn Disk.apply(edit self, operation: Operation) -> Outcome {
  claim is_applied(old self, operation, self, result)

  match operation {
    :read(file) => :checksum(summarize(@files[file]).checksum)
    :create(file) => {
      @files[file] = []
      :length(file, 0)
    }
    :append(file, records) => {
      @files[file].extend(records.value)
      :length(file, @files[file].size)
    }
    :restore(restores) => {
      @restore(restores)
      :restored
    }
  }
}

// Whether an operation did just what it says, and gave the checksum of the file that it was to
// read, or the length that it really left.
pub spec fn is_applied(before: Disk, operation: Operation, after: Disk, outcome: Outcome) -> Bool {
  match operation {
    :read(file) => identical(after, before)
      and before.files.get(file) is some(records)
      and outcome is :checksum(checksum)
      and checksum == summarize(records).checksum
    :create(file) => is_written(before, file, [], after, outcome)
    :append(file, records) => before.files.get(file) is some(earlier)
      and is_written(before, file, earlier + records.value, after, outcome)
    :restore(restores) => is_restored(before, restores, after) and outcome is :restored
  }
}

spec fn is_written(
  before: Disk,
  file: File,
  records: [Record],
  after: Disk,
  outcome: Outcome,
) -> Bool {
  after.files.get(file) is some(written)
    and written == records
    and outcome is :length(named, length)
    and named == file
    and length == records.size
    and every other: File {
      other == file or after.files.get(other) == before.files.get(other)
    }
}

// Whether each listed file is gone or has just its first records, and every other is as it was.
pub spec fn is_restored(before: Disk, restores: Restores, after: Disk) -> Bool {
  every file: File {
    match restores.get(file) {
      none => after.files.get(file) == before.files.get(file)
      some(none) => not after.files.has(file)
      some(some(length)) => before.files.get(file) is some(records)
        and length <= records.size
        and after.files.get(file) is some(kept)
        and kept == records[..length]
    }
  }
}

fn Disk.restore(edit self, restores: Restores) {
  claim is_restored(old self, restores, self)

  for file, length in restores {
    if length is some(kept) { @cut_back(file, kept) } else { @files.swap_remove(file) }
  }
}

pub fn Disk.cut_back(edit self, file: File, length: Size) {
  require @files.has(file) and length <= @files[file].size
  claim @files.has(file) and @files[file] == (old @files)[file][..length]
  claim every other: File {
    other == file or @files.get(other) == (old @files).get(other)
  }

  @files[file].truncate(length)
}

pub fn mix(checksum: u64, value: u64) -> u64 {
  splitmix.mix((checksum +% splitmix.increment) ^ value)
}

// Returns part of the endless run of records that a seed gives for a file.
pub fn make_records(file: File, seed: u64, from: Size, to: Size) -> List<Record> {
  require from <= to

  file_seed = mix(seed, fnv.hash_64("{file}"))
  List.filled_by(to - from, index => mix(file_seed, u64(from + index)))
}

pub fn summarize(records: [Record]) -> Summary {
  var checksum: u64 = 0
  for record in records { checksum = mix(checksum, record) }
  Summary { length: records.size, checksum }
}

expect "{File.generation("MASTER", 12)}" == "MASTER.G0012"
expect summarize([1, 2]).checksum != summarize([2, 1]).checksum

test "records are the same whether they're made at once or in parts" (seed: u64, split: u8) {
  file = File.plain("A")
  parts = make_records(file, seed, 0, split) + make_records(file, seed, split, 300)
  expect parts == make_records(file, seed, 0, 300)
}
