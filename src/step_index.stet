// Lists some of a job's steps for each file, in their order, so that nobody has to search them all.
import ./files { File }

pub type StepIndex { positions: Map<File, List<Size>> = Map() }
  claim every _, positions in @positions { is_in_order(positions) }

pub spec fn is_in_order(positions: [Size]) -> Bool {
  every later in 0..positions.size {
    every earlier in 0..later { positions[earlier] < positions[later] }
  }
}

pub fn StepIndex.new() -> StepIndex { StepIndex {} }

pub spec fn StepIndex.has(self, file: File, step: Int) -> Bool {
  @positions.get(file) is some(positions) and any position in positions { position == step }
}

pub fn StepIndex.steps_for(self, file: File) -> [Size] {
  claim is_in_order(result)
  claim every step: Size { result.has(step) == @has(file, step) }

  positions = @positions.get(file) else return []
  positions
}

pub fn StepIndex.add(edit self, file: File, step: Size) {
  claim every other: File {
    every position: Int {
      @has(other, position)
        == ((old self).has(other, position) or (other == file and position == step))
    }
  }

  edit positions = @positions.get_or_insert(file, [])

  // Steps mostly come in their order, and then there's no need to search.
  if positions.last() is some(last) and last < step { return positions.push(step) }
  at = positions.partition_point(position => position < step)
  if positions.get(at) != step { positions.insert(at, step) }
}

// Removes and returns a file's steps that come after this one.
pub fn StepIndex.take_after(edit self, file: File, step: Size) -> List<Size> {
  claim every position: Size {
    result.has(position) == ((old self).has(file, position) and position > step)
  }

  claim every other: File {
    every position: Int {
      @has(other, position)
        == ((old self).has(other, position) and (other != file or position <= step))
    }
  }

  edit positions = @positions.get(file) else return []
  positions.split_off((positions.find_last_where(position => position <= step) else -1) + 1)
}

// Removes and returns all of a file's steps.
pub fn StepIndex.take_all(edit self, file: File) -> List<Size> {
  claim every position: Size { result.has(position) == (old self).has(file, position) }
  claim every other: File {
    every position: Int {
      @has(other, position) == ((old self).has(other, position) and other != file)
    }
  }

  edit positions = @positions.get(file) else return []
  replace(edit positions, [])
}
