// Says which of a job's finished steps can be kept. It doesn't use the program's rules. It plays
// the rest of the job out, and tries every choice.
import ./files { File }
import ./model { Model, ModelStep, Use }

// Whether the steps that are kept saw only output that's kept too, and each of the others will find
// just what it would on a night with no failures.
pub fn can_keep(steps: [ModelStep], kept: [Bool], temporaries_lost: Bool) -> Bool {
  for index, step in steps {
    for use in step.used {
      writers = writers_of(use.file, steps)
      survives = not (temporaries_lost and use.file is :temporary(_))
      found = if kept[index] {
        writers.filter(writer => writer < index and kept[writer])
      } else {
        writers.filter(writer => if kept[writer] { survives } else { writer < index })
      }

      if found != writers.filter(writer => writer < index) { return false }
    }
  }

  true
}

fn writers_of(file: File, steps: [ModelStep]) -> List<Size> {
  var writers = List<Size>()
  for index, step in steps {
    if step.used.any(use => use.file == file and use.verb != "read") { writers.push(index) }
  }

  writers
}

// Returns the largest choice of finished steps that can be kept.
pub fn most_kept(steps: [ModelStep], finished: [Bool], temporaries_lost: Bool) -> List<Bool> {
  var choices: List<List<Bool>> = [[]]
  for is_finished in finished {
    choices = choices.map(choice => choice + [false])
      + if is_finished { choices.map(choice => choice + [true]) } else { [] }
  }

  choices
      .sorted_by(choice => choice.count(is_kept => not is_kept))
      .first_where(choice => can_keep(steps, choice, temporaries_lost))
    else panic("the job can't even start over")
}

// Lists the true reasons that a plan could give for repeating a finished step.
pub fn reasons_to_repeat(steps: [ModelStep], kept: [Bool], repeated: Size) -> List<Text> {
  var reasons = List<Text>()
  for index, step in steps {
    if kept[index] { continue }
    for use in steps[repeated].used {
      for other in step.used.filter(other => other.file == use.file) {
        if index < repeated and (use.verb != "read" or other.verb != "read") {
          reasons.push("it used {use.file} after {step.name}")
        } else if index > repeated and use.verb != "read" and use.file is :temporary(_) {
          reasons.push("{step.name} needs {use.file}")
        }
      }
    }
  }

  reasons
}

// Returns the first file that a step lists which would make its checkpoint fall.
pub fn checkpoint_depends_on(
  steps: [ModelStep],
  kept: [Bool],
  holder: Size,
  temporaries_lost: Bool,
) -> File? {
  listed = steps[holder].used.map(use => use.file)
  listed.first_where(file => {
    writers = writers_of(file, steps)
    is_shared = List.filled_by(holder, index => index).any(earlier => {
      not kept[earlier]
        and steps[earlier].used.any(use => use.file == file)
        and (writers.has(earlier) or writers.has(holder))
    })

    is_shared or (temporaries_lost and file is :temporary(_) and writers.has(holder))
  })
}

// Returns, for each step, whether it has finished and no crash in a step that's left would undo it.
pub fn never_repeated(steps: [ModelStep], finished: [Bool]) -> List<Bool> {
  var stands = copy finished, lasting = copy finished
  while stands.find(false) is some(crashing) {
    for index, is_kept in most_kept(steps, stands, temporaries_lost: true) {
      if not is_kept { lasting[index] = false }
    }

    stands[crashing] = true
  }

  lasting
}

// Whether the rest of the job would look for a file, with no crash or with one in any step.
pub fn could_need(file: File, steps: [ModelStep], finished: [Bool]) -> Bool {
  var stands = copy finished
  while stands.find(false) is some(crashing) {
    if looks_for(file, steps, most_kept(steps, stands, temporaries_lost: true)) { return true }
    stands[crashing] = true
  }

  looks_for(file, steps, finished)
}

// Whether the steps that aren't kept use a file without creating it first.
fn looks_for(file: File, steps: [ModelStep], kept: [Bool]) -> Bool {
  for index, step in steps {
    if not kept[index] and step.used.first_where(use => use.file == file) is some(first) {
      return first.verb != "create"
    }
  }

  false
}

const bank: [u8] = embed "../examples/bank.batch"

test "if the example's UPDATE fails, FEES can be kept, and the rest only with &&SORTED" {
  steps = Model(bank.utf8_lossy()).jobs[0].steps
  finished = [true, true, true, false]
  expect most_kept(steps, finished, temporaries_lost: true) == [false, true, false, false]
  expect most_kept(steps, finished, temporaries_lost: false) == finished
}
