// The groups that have a limit, and the generations that count toward it.
import ./files { File, Restores }
import ./jobs { Step }

pub type Limit = Int where it >= 1

pub type Limits { groups: Map<Text, Group> = Map() }

// `numbers` are those of the generations that count, oldest first. `safe` has the ones among them
// that no restart can remove.
type Group { limit: Limit, numbers: List<Int>, safe: List<Int> }
  claim is_rising(@numbers) and is_rising(@safe)
  claim every number in @safe { @numbers.has(number) }

spec fn is_rising(numbers: [Int]) -> Bool {
  every later in 0..numbers.size {
    every earlier in 0..later { numbers[earlier] < numbers[later] }
  }
}

pub fn Limits.new() -> Limits { Limits {} }

pub fn Limits.is_empty(self) -> Bool { @groups.is_empty() }

pub fn Limits.limit_of(self, group: Str) -> Limit? { @groups.get(group)?.limit }

pub spec fn Limits.limit_on(self, file: File) -> Int? {
  :generation(name, _) = file else return none
  (try @groups.get(name)).limit
}

pub spec fn Limits.counts(self, file: File) -> Bool {
  file is :generation(name, number)
    and @groups.get(name) is some(group)
    and group.numbers.has(number)
}

pub spec fn Limits.is_safe(self, file: File) -> Bool {
  file is :generation(name, number) and @groups.get(name) is some(group) and group.safe.has(number)
}

// Whether a generation counts, and there are enough newer, safe ones to fill its group.
pub spec fn Limits.is_displaced(self, file: File) -> Bool {
  file is :generation(name, number)
    and @groups.get(name) is some(group)
    and group.numbers.has(number)
    and group.safe.count(other => other > number) >= group.limit
}

// Limits a group that starts with this many generations, which are all safe.
pub fn Limits.set(edit self, group: Str, limit: Limit, count: Size) {
  numbers = List.filled_by(count, index => index + 1)
  @groups[group] = Group { limit, numbers, safe: numbers }
}

// Counts a file, if it's a generation of a group that has a limit.
fn Limits.add(edit self, file: File) {
  claim every other: File { @limit_on(other) == (old self).limit_on(other) }
  claim every other: File {
    @counts(other) == ((old self).counts(other) or (other == file and @limit_on(file) is not none))
  }

  claim every other: File { @is_safe(other) == (old self).is_safe(other) }

  :generation(name, number) = file else return
  edit group = @groups.get(name) else return
  add_number(edit group.numbers, number)
}

fn add_number(edit numbers: List<Int>, number: Int) {
  proved require is_rising(numbers)
  claim is_rising(numbers)
  claim every other: Int {
    numbers.has(other) == ((old numbers).has(other) or other == number)
  }

  if numbers.has(number) { return }

  // A step that repeats can create a generation that's older than one which was kept.
  position = numbers.find_where(other => other > number) else numbers.size
  numbers.insert(position, number)
}

// Counts the generations that a step has created. `safe` are the files that it has made safe.
pub fn Limits.finish_step(edit self, step: Step<File>, safe: [File]) {
  claim @has_added(old self, step)
  claim every file: File {
    @is_safe(file) == ((old self).is_safe(file) or (safe.has(file) and @counts(file)))
  }

  for access in step.accesses {
    if access.mode is :create(_) { @add(access.file) }
  }

  for file in safe { @make_safe(file) }
}

// Whether just the generations that a step creates have begun to count, if they have a limit, and
// the limits are as they were.
pub spec fn Limits.has_added(self, before: Limits, step: Step<File>) -> Bool {
  every file: File {
    @limit_on(file) == before.limit_on(file)
      and @counts(file)
        == (before.counts(file) or (@limit_on(file) is not none and step.creates(file)))
  }
}

// Lets a generation that counts displace older ones.
fn Limits.make_safe(edit self, file: File) {
  claim every other: File { @limit_on(other) == (old self).limit_on(other) }
  claim every other: File { @counts(other) == (old self).counts(other) }
  claim every other: File {
    @is_safe(other) == ((old self).is_safe(other) or (other == file and @counts(file)))
  }

  :generation(name, number) = file else return
  edit group = @groups.get(name) else return
  if group.numbers.has(number) { add_number(edit group.safe, number) }
}

fn Limits.remove(edit self, file: File) {
  claim every other: File { @limit_on(other) == (old self).limit_on(other) }
  claim every other: File {
    @counts(other) == ((old self).counts(other) and other != file)
  }

  claim every other: File {
    @is_safe(other) == ((old self).is_safe(other) and other != file)
  }

  :generation(name, number) = file else return
  edit group = @groups.get(name) else return
  remove_number(edit group.safe, number)
  remove_number(edit group.numbers, number)
}

fn remove_number(edit numbers: List<Int>, number: Int) {
  proved require is_rising(numbers)
  claim is_rising(numbers)
  claim every other: Int {
    numbers.has(other) == ((old numbers).has(other) and other != number)
  }

  if numbers.find(number) is some(position) { _ = numbers.remove(position) }
}

// Stops counting the generations that the store is told to remove.
pub fn Limits.drop_removed(edit self, restores: Restores) {
  claim @has_dropped(old self, restores)

  for file, length in restores {
    if length is none { @remove(file) }
  }
}

// Whether the generations that are removed no longer count, and nothing else has changed.
pub spec fn Limits.has_dropped(self, before: Limits, restores: Restores) -> Bool {
  every file: File {
    @limit_on(file) == before.limit_on(file)
      and @counts(file) == (before.counts(file) and restores.get(file) is not some(none))
      and @is_safe(file) == (before.is_safe(file) and restores.get(file) is not some(none))
  }
}

// Returns the generations that are older than enough safe ones to fill their group's limit.
pub fn Limits.surplus(self) -> List<File> {
  claim every file: File { result.has(file) == @is_displaced(file) }

  var surplus = List<File>()
  for name, group in @groups {
    invariant every file: File {
      surplus.has(file)
        == (file is :generation(done, _) and not _rest.has(done) and @is_displaced(file))
    }

    add_generations(name, group.surplus(), edit surplus)
  }

  surplus
}

fn add_generations(group: Text, numbers: [Int], edit list: List<File>) {
  claim every file: File {
    list.has(file)
      == ((old list).has(file)
        or (file is :generation(name, number) and name == group and numbers.has(number)))
  }

  for number in numbers { list.push(:generation(group, number)) }
}

fn Group.surplus(self) -> [Int] {
  claim every number: Int {
    result.has(number) == (@numbers.has(number) and @safe.count(other => other > number) >= @limit)
  }

  // Without them, and without all that a restart could remove, the group is still full.
  claim result.is_empty()
    or (@safe.size >= @limit and every number in @safe[@safe.size - @limit..] {
      @numbers.has(number) and not result.has(number)
    })

  oldest_kept = @safe.get(@safe.size - @limit) else return []
  @numbers[..@numbers.partition_point(number => number < oldest_kept)]
}

test "the surplus is the oldest generations, in whatever order they were added" {
  var limits = Limits()
  limits.set("DAY", limit: 2, count: 1)
  for file in [File.generation("DAY", 4)] + [1, 2, 3].map(n => File.generation("WEEK", n)) {
    limits.add(file)
    limits.make_safe(file)
  }

  expect limits.surplus() == []

  for number in [2, 3] { limits.add(:generation("DAY", number)) }
  expect limits.surplus() == []
  limits.make_safe(:generation("DAY", 2))
  expect limits.surplus() == [:generation("DAY", 1)]
  limits.make_safe(:generation("DAY", 3))
  expect limits.surplus() == [:generation("DAY", 1), :generation("DAY", 2)]
  limits.remove(:generation("DAY", 4))
  expect limits.surplus() == [:generation("DAY", 1)]
}
