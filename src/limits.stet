// The groups that have a limit, and the generations that count toward it.
import ./files { File, Restores }
import ./jobs { Step }

pub type Limit = Int where it >= 1

pub type Limits { groups: Map<Text, Group> = Map() }

// `numbers` are those of the generations that count, oldest first.
type Group { limit: Limit, numbers: List<Int> }

pub fn Limits.new() -> Limits { Limits {} }

pub fn Limits.is_empty(self) -> Bool { @groups.is_empty() }

pub fn Limits.covers(self, group: Str) -> Bool { @groups.has(group) }

// Limits a group that starts with this many generations.
pub fn Limits.set(edit self, group: Str, limit: Limit, count: Size) {
  @groups[group] = Group { limit, numbers: List.filled_by(count, index => index + 1) }
}

// Counts a file, if it's a generation of a group that has a limit.
pub fn Limits.add(edit self, file: File) {
  :generation(name, number) = file else return
  edit group = @groups.get(name) else return
  if group.numbers.has(number) { return }

  // A step that repeats can create a generation that's older than one which was kept.
  position = group.numbers.find_where(other => other > number) else group.numbers.size
  group.numbers.insert(position, number)
}

pub fn Limits.add_created(edit self, step: Step<File>) {
  for access in step.accesses {
    if access.mode is :create(_) { @add(access.file) }
  }
}

pub fn Limits.remove(edit self, file: File) {
  :generation(name, number) = file else return
  edit group = @groups.get(name) else return
  if group.numbers.find(number) is some(position) { _ = group.numbers.remove(position) }
}

// Stops counting the generations that the store is told to remove.
pub fn Limits.follow(edit self, restores: Restores) {
  for file, length in restores {
    if length is none { @remove(file) }
  }
}

// Returns the oldest generations of each group that's over its limit, as many as it's over by.
pub fn Limits.surplus(self) -> List<File> {
  var surplus = List<File>()
  for name, group in @groups {
    for position in 0..group.numbers.size - group.limit {
      surplus.push(:generation(name, group.numbers[position]))
    }
  }

  surplus
}

test "the surplus is the oldest generations, in whatever order they were added" {
  var limits = Limits()
  limits.set("DAY", limit: 2, count: 1)
  limits.add(:generation("DAY", 4))
  for number in 1..=3 { limits.add(:generation("WEEK", number)) }
  expect limits.surplus() == []

  for number in [2, 3] { limits.add(:generation("DAY", number)) }
  expect limits.surplus() == [:generation("DAY", 1), :generation("DAY", 2)]
  limits.remove(:generation("DAY", 4))
  expect limits.surplus() == [:generation("DAY", 1)]
}
