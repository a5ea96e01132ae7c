// Files as the nodes know them, by exact names, and the disks that hold their records.
import fnv
import splitmix

pub type File =
  | plain(name: Text)
  | generation(group: Text, number: Int)
  | temporary(name: Text)  // It's kept on the disk of the server that runs its job.

pub File is Shown {
  fn text(self) -> Text {
    match self {
      :plain(name) => name
      :generation(group, number) => "{group}.G{number.zero_pad(4)}"
      :temporary(name) => "&&{name}"
    }
  }
}

// A record is a number that stands for its contents.
pub type Record = u64

pub type Lengths = Map<File, Size>

// The length to cut each file back to, or none to remove it.
pub type Restores = Map<File, Size?>

pub data Summary { length: Size, checksum: u64 }

// A file that has been read has marks: its checksum after 0, 1, 2 and more whole blocks of records.
// The next read goes on from the last mark that no cut has taken.
pub type Disk { pub readonly files: Map<File, List<Record>>, marks: Map<File, List<u64>> = Map() }
  claim every file, marks in @marks {
    @files.get(file) is some(records) and are_marks_of(marks, records)
  }

const block_size = 256

spec fn are_marks_of(marks: [u64], records: [Record]) -> Bool {
  marks.size > 0 and every blocks, mark in marks {
    blocks * block_size <= records.size and mark == checksum_of(records[..blocks * block_size])
  }
}

// Makes a disk whose files have these lengths, and each its own made-up records.
pub fn Disk.new(lengths: Lengths) -> Disk {
  var files = Map<File, List<Record>>()
  for file, length in lengths {
    files[file] = make_records(file, seed: 0, from: 0, to: length)
  }

  Disk { files }
}

pub type Operation =
  | read(File)
  | create(File)  // It starts empty.
  | append(File, Frozen<List<Record>>)
  | restore(Restores)

pub type Outcome = checksum(u64) | length(File, Size) | restored

pub fn Disk.apply(edit self, operation: Operation) -> Outcome {
  claim is_applied(old self, operation, self, result)

  match operation {
    :read(file) => :checksum(@checksum(file))
    :create(file) => {
      @marks.swap_remove(file)
      @files[file] = []
      :length(file, 0)
    }
    :append(file, records) => {
      @files[file].extend(records.value)
      :length(file, @files[file].size)
    }
    :restore(restores) => {
      @restore(restores)
      :restored
    }
  }
}

// Whether an operation did just what it says, and gave the checksum of the file that it was to
// read, or the length that it really left.
pub spec fn is_applied(before: Disk, operation: Operation, after: Disk, outcome: Outcome) -> Bool {
  match operation {
    :read(file) => identical(after.files, before.files)
      and before.files.get(file) is some(records)
      and outcome is :checksum(checksum)
      and checksum == summarize(records).checksum
    :create(file) => is_written(before, file, [], after, outcome)
    :append(file, records) => before.files.get(file) is some(earlier)
      and is_written(before, file, earlier + records.value, after, outcome)
    :restore(restores) => is_restored(before, restores, after) and outcome is :restored
  }
}

spec fn is_written(
  before: Disk,
  file: File,
  records: [Record],
  after: Disk,
  outcome: Outcome,
) -> Bool {
  after.files.get(file) is some(written)
    and written == records
    and outcome is :length(named, length)
    and named == file
    and length == records.size
    and every other: File {
      other == file or after.files.get(other) == before.files.get(other)
    }
}

// Whether each listed file is gone or has just its first records, and every other is as it was.
pub spec fn is_restored(before: Disk, restores: Restores, after: Disk) -> Bool {
  every file: File {
    match restores.get(file) {
      none => after.files.get(file) == before.files.get(file)
      some(length) => is_file_restored(before, file, length, after)
    }
  }
}

spec fn is_file_restored(before: Disk, file: File, restore: Size?, after: Disk) -> Bool {
  length = restore else return not after.files.has(file)
  before.files.get(file) is some(records)
    and length <= records.size
    and after.files.get(file) is some(kept)
    and kept == records[..length]
}

fn Disk.restore(edit self, restores: Restores) {
  claim is_restored(old self, restores, self)

  for file, length in restores {
    invariant every other: File {
      if restores.has(other) and not _rest.has(other) {
        is_file_restored(old self, other, restores[other], self)
      } else {
        @files.get(other) == (old @files).get(other)
      }
    }

    if length is some(kept) { @cut_back(file, kept) } else { @remove(file) }
  }
}

fn Disk.remove(edit self, file: File) {
  @marks.swap_remove(file)
  @files.swap_remove(file)
}

pub fn Disk.cut_back(edit self, file: File, length: Size) {
  require @files.has(file) and length <= @files[file].size
  claim @files.has(file) and @files[file] == (old @files)[file][..length]
  claim every other: File {
    other == file or @files.get(other) == (old @files).get(other)
  }

  if edit @marks.get(file) is some(marks) { marks.truncate(length / block_size + 1) }
  @files[file].truncate(length)
}

fn Disk.checksum(edit self, file: File) -> u64 {
  claim identical(@files, old @files)
  claim @files.get(file) is some(records) and result == checksum_of(records)

  records = @files[file]
  edit marks = @marks.get_or_insert(file, [0])
  loop {
    invariant are_marks_of(marks, records)

    start = (marks.size - 1) * block_size
    end = min(start + block_size, records.size)
    checksum = extend_checksum(marks[marks.size - 1], records, start, end)
    if end - start < block_size { return checksum }
    marks.push(checksum)
  }
}

fn extend_checksum(known: u64, records: [Record], start: Int, end: Int) -> u64 {
  require 0 <= start <= end <= records.size
  proved require known == checksum_of(records[..start])
  claim result == checksum_of(records[..end])

  var checksum = known
  for at in start..end { checksum = mix(checksum, records[at]) }

  checksum
}

spec fn checksum_of(records: [Record]) -> u64 {
  last = records.last() else return 0
  mix(checksum_of(records[..records.size - 1]), last)
}

pub fn mix(checksum: u64, value: u64) -> u64 {
  splitmix.mix((checksum +% splitmix.increment) ^ value)
}

// Returns part of the endless run of records that a seed gives for a file.
pub fn make_records(file: File, seed: u64, from: Size, to: Size) -> List<Record> {
  require from <= to

  file_seed = mix(seed, fnv.hash_64("{file}"))
  List.filled_by(to - from, index => mix(file_seed, u64(from + index)))
}

pub fn summarize(records: [Record]) -> Summary {
  claim result.checksum == checksum_of(records)

  var checksum: u64 = 0
  for record in records { checksum = mix(checksum, record) }
  Summary { length: records.size, checksum }
}

expect "{File.generation("MASTER", 12)}" == "MASTER.G0012"
expect summarize([1, 2]).checksum != summarize([2, 1]).checksum

test "records are the same whether they're made at once or in parts" (seed: u64, split: u8) {
  file = File.plain("A")
  parts = make_records(file, seed, 0, split) + make_records(file, seed, split, 300)
  expect parts == make_records(file, seed, 0, 300)
}

test "a read sees each change to a file" (changes: List<(u8, u16)>) {
  file = File.plain("A")
  var disk = Disk(Map.of_pairs([(file, 1000)]))
  for (kind, amount) in changes {
    size = Size(amount % 4) * block_size + Size(amount / 4 % 3) - 1
    operation: Operation = match kind % 4 {
      0 => :create(file)
      1 => :restore(Map.of_pairs([(file, Size(size.clamp(0, disk.files[file].size)))]))
      else => :append(file, Frozen.of(make_records(file, u64(kind), 0, max(size, 0))))
    }

    _ = disk.apply(operation)
    expect disk.apply(:read(file)) == :checksum(summarize(disk.files[file]).checksum)
  }
}
