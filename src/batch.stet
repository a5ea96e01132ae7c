// Reads a batch file, which describes the servers, the files and the night's work. A batch that it
// accepts never uses a file that won't exist by then, or creates one that will.
import time
import ./files { File, Lengths }
import ./generations { Generations }
import ./jobs { Access, Job, Mode, Reference, Step }
import ./limits { Limit, Limits }

pub data Batch {
  servers: List<Text> = [],
  window: Duration = 12h,    // The batch has to stop after this long.
  lengths: Lengths = Map(),  // These are the files that exist when the night begins.
  limits: Limits = Limits(),
  jobs: List<Job<Reference>> = [],
}

pub data Mistake { line: Int?, message: Text }

// A Mistake whose line isn't known yet.
type Refusal { message: Text }

type Reader {
  batch: Batch = Batch {},
  has_window: Bool = false,
  groups: Set<Text> = Set(),
  job_names: Set<Text> = Set(),
  step_names: Set<Text> = Set(),             // These are the current job's.
  generations: Generations = Generations(),  // This is as the current job will find it.
  earlier_files: Set<File> = Set(),          // These are from before the current job.
  created_files: Set<File> = Set(),          // The current job has created these so far.
  // A displaced generation counts as gone from the next step on, even if the night would keep it
  // longer, for a restart or until the newer ones are safe.
  displacing: List<File> = [],               // The current step displaces these.
  displaced: Set<File> = Set(),              // Earlier steps have displaced these.
}

pub fn parse(text: Str) -> Batch {
  var reader = Reader {}
  for index, line in text.lines() {
    if line.has('\r') {
      fail Mistake { line: index + 1, message: "a line must end with LF or CR LF" }
    }

    (statement, _) = line.cut('#')
    reader.add_statement(statement.words().list()) catch e {
      fail Mistake { line: index + 1, message: e.message }
    }
  }

  if reader.batch.servers.is_empty() {
    fail Mistake { line: none, message: "there are no servers" }
  }

  reader.batch
}

fn Reader.add_statement(edit self, words: [Str]) {
  match words {
    [] => {}
    ["servers", _, ..] => for word in words[1..] { @add_server(word) }
    ["window", duration] => @set_window(parse_duration(duration))
    ["file", name, length] => @add_file(:plain(@new_file_name(name)), parse_length(length))
    ["group", name, ..] => @add_group(name, words[2..])
    ["limit", group, limit] => @set_limit(parse_file_name(group), parse_limit(limit))
    ["job", name] => @add_job(parse_name(name))
    ["step", name, takes] => @add_step(parse_name(name), parse_duration(takes))
    ["checkpoint", interval] => @set_checkpoints(parse_duration(interval))
    ["read", file] => @add_access(file, :read)
    ["create", file, records] => @add_access(file, :create(parse_length(records)))
    ["append", file, records] => @add_access(file, :append(parse_length(records)))
    [keyword, ..] => fail Refusal { message: usage(keyword) }
  }
}

table usage(keyword: Str) -> Str {
  "servers"    => "expected `servers NAME...`"
  "window"     => "expected `window DURATION`"
  "file"       => "expected `file NAME RECORDS`"
  "group"      => "expected `group NAME [RECORDS...]`"
  "limit"      => "expected `limit GROUP N`"
  "job"        => "expected `job NAME`"
  "step"       => "expected `step NAME DURATION`"
  "checkpoint" => "expected `checkpoint DURATION`"
  "read"       => "expected `read FILE`"
  "create"     => "expected `create FILE RECORDS`"
  "append"     => "expected `append FILE RECORDS`"
  else         => "expected servers, window, file, group, limit, job, step, checkpoint, read, create or append"
}

fn Reader.add_server(edit self, word: Str) {
  name = parse_name(word)
  if @batch.servers.has(name) {
    fail Refusal { message: "there's already a server named {name}" }
  }

  @batch.servers.push(name)
}

fn Reader.set_window(edit self, window: Duration) {
  if @has_window { fail Refusal { message: "there's already a window" } }
  @has_window = true
  @batch.window = window
}

fn Reader.add_group(edit self, word: Str, lengths: [Str]) {
  group = @new_file_name(word)
  for index, length in lengths {
    @add_file(:generation(group, index + 1), parse_length(length))
  }

  @groups.add(group)
}

fn Reader.set_limit(edit self, group: Str, limit: Limit) {
  if not @batch.jobs.is_empty() {
    fail Refusal { message: "limits have to come before the first job" }
  }

  if not @groups.has(group) { fail Refusal { message: "there's no group named {group}" } }
  if @batch.limits.limit_of(group) is not none {
    fail Refusal { message: "{group} already has a limit" }
  }

  count = Size(@generations.newest_of(group))
  if limit < count {
    fail Refusal { message: "{group} starts with {count} generations, so its limit can't be lower" }
  }

  @batch.limits.set(group, limit, count)
}

fn Reader.add_file(edit self, file: File, length: Size) {
  @batch.lengths[file] = length
  @keep(file)
}

fn Reader.keep(edit self, file: File) {
  @earlier_files.add(file)
  @generations.add(file)
}

fn Reader.new_file_name(self, word: Str) -> Text {
  name = parse_file_name(word)
  if not @batch.jobs.is_empty() {
    fail Refusal { message: "files and groups have to come before the first job" }
  }

  if @groups.has(name) or @earlier_files.has(:plain(name)) {
    fail Refusal { message: "there's already a file or group named {name}" }
  }

  name
}

fn Reader.add_job(edit self, name: Str) {
  if @job_names.has(name) {
    fail Refusal { message: "there's already a job named {name}" }
  }

  @job_names.add(name)
  @step_names = Set()
  @batch.jobs.push(Job { name })
  for file in replace(edit @created_files, Set()) {
    if file is not :temporary(_) { @keep(file) }
  }
}

fn Reader.add_step(edit self, name: Str, takes: Duration) {
  edit job = @batch.jobs.last() else fail Refusal { message: "a step has to be in a job" }
  if @step_names.has(name) {
    fail Refusal { message: "{job.name} already has a step named {name}" }
  }

  @step_names.add(name)
  job.steps.push(Step { name, takes })
  @displaced.extend(replace(edit @displacing, []))
}

fn Reader.set_checkpoints(edit self, interval: Duration) {
  misplaced = Refusal { message: "a checkpoint has to be in a step" }
  edit job = @batch.jobs.last() else fail misplaced
  edit step = job.steps.last() else fail misplaced
  if step.checkpoint_every is not none {
    fail Refusal { message: "{step.name} already has a checkpoint line" }
  }

  if interval >= step.takes {
    fail Refusal { message: "a checkpoint's duration has to be shorter than {step.name}'s" }
  }

  step.checkpoint_every = interval
}

fn Reader.add_access(edit self, word: Str, mode: Mode) {
  reference = @parse_reference(word)
  file = @generations.resolve(reference)
  misplaced = Refusal { message: "a file can only be used in a step" }
  edit job = @batch.jobs.last() else fail misplaced
  edit step = job.steps.last() else fail misplaced

  // A step may read a file and append to it. It reads first, whichever is listed first.
  if step.accesses.any(other => other.file == reference and not can_combine(other.mode, mode)) {
    fail Refusal { message: "{step.name} already uses {reference}" }
  }

  step.accesses.push(Access { file: reference, mode })
  if mode is :create(_) {
    @check_can_create(reference, file)
    @created_files.add(file)
    if @displaced_by(file) is some(oldest) { @displacing.push(oldest) }
  } else if not @exists(file) {
    fail Refusal { message: "{reference} won't exist when this step runs" }
  }
}

// A batch leaves no gaps in a group's numbers, so each new generation displaces at most one.
fn Reader.displaced_by(self, created: File) -> File? {
  :generation(group, number) = created else return none
  limit = try @batch.limits.limit_of(group)
  if number > limit { :generation(group, number - limit) } else { none }
}

fn can_combine(first: Mode, second: Mode) -> Bool {
  (first, second) is (:read, :append(_)) | (:append(_), :read)
}

fn Reader.exists(self, file: File) -> Bool {
  (@earlier_files.has(file) or @created_files.has(file)) and not @displaced.has(file)
}

fn Reader.check_can_create(self, reference: Reference, file: File) {
  if @exists(file) { fail Refusal { message: "{reference} will already exist" } }
  :relative(group, offset) = reference else return
  if offset < 1 {
    fail Refusal { message: "a new generation is named {group}(+1)" }
  }

  if @displaced.has(file) {
    fail Refusal { message: "{reference} will already have rolled off" }
  }

  // With no gaps in the numbers, (-1) is always the generation before (0).
  previous = Reference.relative(group, offset - 1)
  if offset > 1 and not @exists(@generations.resolve(previous)) {
    fail Refusal { message: "{previous} has to be created before {reference}" }
  }
}

fn Reader.parse_reference(self, word: Str) -> Reference {
  if word.strip_prefix("&&") is some(name) { return :exact(:temporary(parse_name(name))) }
  (head, tail) = word.cut('(')
  name = parse_file_name(head)
  if tail is some(rest) {
    if not @groups.has(name) { fail Refusal { message: "there's no group named {name}" } }
    return :relative(name, parse_offset(rest) else fail Refusal { message: offset_usage(name) })
  }

  if @groups.has(name) { fail Refusal { message: offset_usage(name) } }
  :exact(:plain(name))
}

fn offset_usage(group: Str) -> Text {
  "expected a generation, such as {group}(-1), {group}(0) or {group}(+1)"
}

// Reads what follows the opening parenthesis. (1) is refused, since it looks like G0001.
fn parse_offset(text: Str) -> i32? {
  digits = try text.strip_suffix(")")
  offset = try digits.to_int()
  if offset > 0 and not digits.starts_with("+") { return none }
  i32.of(offset)
}

fn is_name(word: Str) -> Bool {
  not word.is_empty() and word.bytes.all(b => b.is_letter() or b.is_digit() or b is '_' | '-')
}

fn parse_name(word: Str) -> Text {
  if not is_name(word) { fail Refusal { message: "`{word}` isn't a name" } }
  word
}

// A file's name may have several parts, as BANK.AUDIT does.
fn parse_file_name(word: Str) -> Text {
  if not word.split('.').all(is_name) { fail Refusal { message: "`{word}` isn't a file name" } }
  if word.cut_last('.') is (_, some(last)) and last.strip_prefix("G")?.to_u64() is not none {
    fail Refusal { message: "`{word}` is the exact name of a generation" }
  }

  word
}

fn parse_length(word: Str) -> Size {
  refusal = Refusal { message: "`{word}` isn't a number of records" }
  number = word.parse_digits(10) else fail refusal
  Size.of(number) else fail refusal
}

fn parse_limit(word: Str) -> Limit {
  refusal = Refusal { message: "`{word}` isn't a number of generations, of at least 1" }
  number = word.parse_digits(10) else fail refusal
  Limit.of(number) else fail refusal
}

fn parse_duration(word: Str) -> Duration {
  refusal = Refusal { message: "expected a duration of at least 1s, such as 90s or 1h30m" }
  duration = time.parse_duration(word) else fail refusal
  if duration < 1s { fail refusal }
  duration
}
