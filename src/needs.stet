// Works out how long a job needs each of its generations, allowing for any restart.
import ./files { File, Lengths }
import ./jobs { Step }
import ./restart

// A generation is needed while any of the steps that it awaits is unfinished.
pub type Needs { awaited: Map<File, List<Size>> = Map() }

pub fn Needs.new(steps: [Step<File>]) -> Needs {
  lasts = restart.last_to_force(steps)
  var awaited = Map<File, List<Size>>(), creators = Map<File, Size>()
  for index, step in steps {
    for access in step.accesses {
      if access.file is not :generation(_, _) { continue }
      if access.mode is :create(_) {
        creators[access.file] = index
        continue
      }

      // If the two steps can only repeat together, the generation will be created again in time.
      is_remade = creators.get(access.file) is some(creator) and lasts[creator] == lasts[index]
      edit positions = awaited.get_or_insert(access.file, [])
      positions.push(index)
      if not is_remade { positions.push(lasts[index]) }
    }
  }

  Needs { awaited }
}

// Whether a step could yet read or append to this generation, without its being created again
// first. The steps that have finished are those with a report.
pub fn Needs.include(self, file: File, reports: [Lengths?]) -> Bool {
  @awaited.get(file) is some(positions) and positions.any(step => reports[step] is none)
}
