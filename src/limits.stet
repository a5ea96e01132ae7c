// The groups that have a limit, and the generations that count toward it.
import ./files { File, Restores }
import ./jobs { Step }
import ./restart

pub type Limit = Int where it >= 1

pub type Limits { groups: Map<Text, Group> = Map() }

// `numbers` are those of the generations that count, oldest first.
type Group { limit: Limit, numbers: List<Int> }
  claim is_rising(@numbers)

spec fn is_rising(numbers: [Int]) -> Bool {
  every later in 0..numbers.size {
    every earlier in 0..later { numbers[earlier] < numbers[later] }
  }
}

pub fn Limits.new() -> Limits { Limits {} }

pub fn Limits.is_empty(self) -> Bool { @groups.is_empty() }

pub fn Limits.covers(self, group: Str) -> Bool { @groups.has(group) }

pub spec fn Limits.limit_on(self, file: File) -> Int? {
  :generation(name, _) = file else return none
  (try @groups.get(name)).limit
}

pub spec fn Limits.counts(self, file: File) -> Bool {
  file is :generation(name, number)
    and @groups.get(name) is some(group)
    and group.numbers.has(number)
}

// Whether a generation counts, and so do enough newer ones to fill its group.
pub spec fn Limits.is_displaced(self, file: File) -> Bool {
  file is :generation(name, number)
    and @groups.get(name) is some(group)
    and group.numbers.has(number)
    and group.numbers.count(other => other > number) >= group.limit
}

// Limits a group that starts with this many generations.
pub fn Limits.set(edit self, group: Str, limit: Limit, count: Size) {
  @groups[group] = Group { limit, numbers: List.filled_by(count, index => index + 1) }
}

// Counts a file, if it's a generation of a group that has a limit.
pub fn Limits.add(edit self, file: File) {
  claim every other: File { @limit_on(other) == (old self).limit_on(other) }
  claim every other: File {
    @counts(other) == ((old self).counts(other) or (other == file and @limit_on(file) is not none))
  }

  :generation(name, number) = file else return
  edit group = @groups.get(name) else return
  if group.numbers.has(number) { return }

  // A step that repeats can create a generation that's older than one which was kept.
  position = group.numbers.find_where(other => other > number) else group.numbers.size
  group.numbers.insert(position, number)
}

pub fn Limits.add_created(edit self, step: Step<File>) {
  claim @has_added(old self, step)

  for access in step.accesses {
    if access.mode is :create(_) { @add(access.file) }
  }
}

// Whether the generations that a step creates now count, if they have a limit, and nothing else has
// changed.
pub spec fn Limits.has_added(self, before: Limits, step: Step<File>) -> Bool {
  every file: File {
    @limit_on(file) == before.limit_on(file)
      and @counts(file)
        == (before.counts(file) or (@limit_on(file) is not none and restart.creates(step, file)))
  }
}

pub fn Limits.remove(edit self, file: File) {
  claim every other: File { @limit_on(other) == (old self).limit_on(other) }
  claim every other: File {
    @counts(other) == ((old self).counts(other) and other != file)
  }

  :generation(name, number) = file else return
  edit group = @groups.get(name) else return
  if group.numbers.find(number) is some(position) { _ = group.numbers.remove(position) }
}

// Stops counting the generations that the store is told to remove.
pub fn Limits.follow(edit self, restores: Restores) {
  claim @has_followed(old self, restores)

  for file, length in restores {
    if length is none { @remove(file) }
  }
}

// Whether the generations that are removed no longer count, and nothing else has changed.
pub spec fn Limits.has_followed(self, before: Limits, restores: Restores) -> Bool {
  every file: File {
    @limit_on(file) == before.limit_on(file)
      and @counts(file) == (before.counts(file) and restores.get(file) is not some(none))
  }
}

// Returns the oldest generations of each group that's over its limit, as many as it's over by.
pub fn Limits.surplus(self) -> List<File> {
  claim every file: File { result.has(file) == @is_displaced(file) }

  // It never has a group's newest generation, or any file that has no limit.
  claim every file in result {
    file is :generation(name, number)
      and @groups.get(name) is some(group)
      and any newer in group.numbers { newer > number }
  }

  var surplus = List<File>()
  for name, group in @groups {
    invariant every file: File {
      surplus.has(file)
        == (file is :generation(done, _) and not _rest.has(done) and @is_displaced(file))
    }

    for number in group.surplus() { surplus.push(:generation(name, number)) }
  }

  surplus
}

fn Group.surplus(self) -> [Int] {
  claim every number: Int {
    result.has(number)
      == (@numbers.has(number) and @numbers.count(other => other > number) >= @limit)
  }

  proof count_newer(@numbers)
  @numbers[..max(@numbers.size - @limit, 0)]
}

// In a rising list, the numbers above one are those that come after it.
proof fn count_newer(numbers: [Int]) {
  require is_rising(numbers)
  claim every position, number in numbers {
    numbers.count(other => other > number) == numbers.size - 1 - position
  }

  if numbers.size > 0 { count_newer(numbers[..numbers.size - 1]) }
}

test "the surplus is the oldest generations, in whatever order they were added" {
  var limits = Limits()
  limits.set("DAY", limit: 2, count: 1)
  limits.add(:generation("DAY", 4))
  for number in 1..=3 { limits.add(:generation("WEEK", number)) }
  expect limits.surplus() == []

  for number in [2, 3] { limits.add(:generation("DAY", number)) }
  expect limits.surplus() == [:generation("DAY", 1), :generation("DAY", 2)]
  limits.remove(:generation("DAY", 4))
  expect limits.surplus() == [:generation("DAY", 1)]
}
