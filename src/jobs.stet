// Jobs and their steps. F is how they name files: by a Reference as written, or by an exact File
// once the job's generations are pinned.
import ./files { File }

pub data Job<F> { name: Text, steps: List<Step<F>> = [] }

pub data Step<F> {
  name: Text,
  takes: Duration,
  accesses: List<Access<F>> = [],
  checkpoint_every: Duration? = none,
}

pub spec fn Step.uses_file(self, file: F) -> Bool {
  any access in @accesses { access.file == file }
}

pub spec fn Step.writes(self, file: F) -> Bool {
  any access in @accesses { access.file == file and access.mode is not :read }
}

pub spec fn Step.creates(self, file: F) -> Bool {
  any access in @accesses { access.file == file and access.mode is :create(_) }
}

pub data Access<F> { file: F, mode: Mode }

pub type Mode = read | create(records: Size) | append(records: Size)

pub fn Mode.changes_file(self) -> Bool { self is not :read }

pub type Reference =
  | exact(File)
  | relative(group: Text, offset: i32)  // 0 is the newest, -1 the one before, and +1 the next.

pub Reference is Shown {
  fn text(self) -> Text {
    match self {
      :exact(file) => "{file}"
      :relative(group, offset) if offset > 0 => "{group}(+{offset})"
      :relative(group, offset) => "{group}({offset})"
    }
  }
}
