// Turns relative names, such as MASTER(-1), into exact ones.
import ./files { File, Lengths }
import ./jobs { Access, Job, Reference, Step }

// The number of each group's newest generation.
pub type Generations { newest: Map<Text, Int> = Map() }

pub fn Generations.new() -> Generations { Generations {} }

// Whether each group's newest is its highest-numbered generation in a catalog, or 0 if it has none.
pub spec fn Generations.is_newest_in(self, catalog: Lengths) -> Bool {
  are_in_catalog = every group, number in @newest {
    number == 0 or (number > 0 and catalog.has(:generation(group, number)))
  }

  are_in_catalog and every file, _ in catalog {
    if file is :generation(group, number) { number <= (@newest.get(group) else 0) }
  }
}

pub fn Generations.add(edit self, file: File) {
  if file is :generation(group, number) { @newest[group] = max(@newest_of(group), number) }
}

// A group's generations are numbered from 1, so it's 0 if there are none yet.
pub fn Generations.newest_of(self, group: Str) -> Int { @newest.get(group) else 0 }

pub fn Generations.resolve(self, reference: Reference) -> File {
  match reference {
    :exact(file) => file
    :relative(group, offset) => :generation(group, @newest_of(group) + offset)
  }
}

// Resolves all of a job's names at once. So a generation that the job creates doesn't change what
// its later steps, or its later attempts, mean by (0).
pub fn Generations.pin(self, job: Job<Reference>) -> Job<File> {
  claim @is_pinned(job, result)

  Job { name: job.name, steps: job.steps.map(step => @pin_step(step)) }
}

// Whether `pinned` is the same job, with each relative name counted from its group's newest.
pub spec fn Generations.is_pinned(self, job: Job<Reference>, pinned: Job<File>) -> Bool {
  pinned.name == job.name
    and pinned.steps.size == job.steps.size
    and every index, step in job.steps {
      Step { name, takes, accesses, checkpoint_every } = pinned.steps[index]
      name == step.name
        and takes == step.takes
        and checkpoint_every == step.checkpoint_every
        and accesses.size == step.accesses.size
        and every at, access in step.accesses {
          accesses[at].mode == access.mode and @stands_for(access.file, accesses[at].file)
        }
    }
}

spec fn Generations.stands_for(self, reference: Reference, file: File) -> Bool {
  match reference {
    :exact(exact) => file == exact
    :relative(group, offset) => file is :generation(name, number)
      and name == group
      and number == (@newest.get(group) else 0) + offset
  }
}

// Lists what `pin` makes of the job's relative names, for the report.
pub fn Generations.pins(self, job: Job<Reference>) -> Map<Reference, File> {
  claim lists_pins(result, job, @pin(job))

  var pins = Map<Reference, File>()
  for step in job.steps {
    for access in step.accesses {
      if access.file is :relative(_, _) { pins[access.file] = @resolve(access.file) }
    }
  }

  pins
}

// Whether `pins` has just the job's relative names, each with the file that's in its place in
// `pinned`.
pub spec fn lists_pins(pins: Map<Reference, File>, job: Job<Reference>, pinned: Job<File>) -> Bool {
  (every index, step in job.steps {
    every at, access in step.accesses {
      if access.file is :relative(_, _) {
        index < pinned.steps.size
          and at < pinned.steps[index].accesses.size
          and pins.get(access.file) == pinned.steps[index].accesses[at].file
      }
    }
  })
    and every reference, _ in pins {
      reference is :relative(_, _) and any step in job.steps {
        any access in step.accesses { access.file == reference }
      }
    }
}

fn Generations.pin_step(self, step: Step<Reference>) -> Step<File> {
  accesses = step.accesses.map(access => Access { file: @resolve(access.file), mode: access.mode })
  Step { name: step.name, takes: step.takes, accesses, checkpoint_every: step.checkpoint_every }
}

test "offsets count from the newest generation, in whatever order they were added" {
  var generations = Generations()
  for number in [1, 3, 2] { generations.add(:generation("DAY", number)) }
  expect generations.resolve(:relative("DAY", -1)) == :generation("DAY", 2)
  expect generations.resolve(:relative("DAY", 0)) == :generation("DAY", 3)
  expect generations.resolve(:relative("EMPTY", 1)) == :generation("EMPTY", 1)
}

test "a step after one that creates a generation still counts from the job's start" {
  var generations = Generations()
  generations.add(:generation("DAY", 1))
  pinned = generations.pin(Job {
    name: "J",
    steps: [
      Step {
        name: "A",
        takes: 1m,
        accesses: [Access { file: :relative("DAY", 1), mode: :create(1) }],
      },
      Step { name: "B", takes: 1m, accesses: [Access { file: :relative("DAY", 0), mode: :read }] },
    ],
  })

  expect pinned.steps.map(step => "{step.accesses[0].file}") == ["DAY.G0002", "DAY.G0001"]
}
