// The groups that have a limit, and the generations that count toward it.

pub type Limit = Int where it >= 1

pub type Limits { groups: Map<Text, Group> = Map() }

// `numbers` are those of the generations that count, oldest first.
type Group { limit: Limit, numbers: List<Int> }

pub fn Limits.new() -> Limits { Limits {} }

pub fn Limits.covers(self, group: Str) -> Bool { @groups.has(group) }

// Limits a group that starts with this many generations.
pub fn Limits.set(edit self, group: Str, limit: Limit, count: Size) {
  @groups[group] = Group { limit, numbers: List.filled_by(count, index => index + 1) }
}
