// Follows a night letter by letter. It checks that each plan repeats a finished step only if it
// must, and that what's printed is what's then done. It keeps its own list of the steps and the
// checkpoints that stand, and takes the files that they should leave from the model.
import ./events { Entry }
import ./files { Disk, File }
import ./keeping
import ./messages { Letter, Life, Order, Ticket }
import ./model { Contents, Model, ModelJob, ModelStep }
import ./night { Night }
import ./report

pub type Audit {
  model: Model,
  entries_read: Size = 0,
  jobs_done: Size = 0,
  stands: List<Bool> = [],  // This has one for each of the current job's steps.
  held: List<Int> = [],  // So does this. It's the checkpoint to resume from, or 0.
  heard: Int = 0,  // This is the highest checkpoint that's been heard of in this run of a step.
  rolled_off: Set<File> = Set(),
  found: List<File> = [],  // The store had these when the last job began.
  stage: Stage = :between_jobs,
  holder: Life? = none,       // The job's steps run here.
  awaited: Ticket? = none,    // The running step's order has arrived with this.
  ordered_at: Duration = 0s,  // This is when it first did.
  spent: Ticket = 0,          // Anything up to this has been finished or cleaned up after.
  last_order: Ticket = 0,     // No order with a later ticket has arrived.
  now: Duration = 0s,
  waiting_since: Duration = 0s,  // This is when the roll call or the step's silence began.
  answers: List<(Ticket, Life)> = [],
  last_roll_call: Ticket = 0,  // This is the last one that's over.
}

type Stage = between_jobs | working | rolling_off | silent | planned | closing | closed

pub fn Audit.new(model: Model) -> Audit {
  var audit = Audit { model }
  audit.open_job(model.start.keys())
  audit
}

// Call this after each tick and each delivery.
pub fn Audit.follow(edit self, now: Duration, delivered: Letter?, log: [Entry], disk: Disk) {
  @now = now
  if delivered?.message is some(:present(ticket, life)) and ticket > @last_roll_call {
    @answers.push_unique((ticket, life))
  }

  @read_log(log, delivered, disk)
  letter = delivered else return
  match letter.message {
    :order(ticket, order) => @check_order(ticket, order, letter)
    :heartbeat(ticket) => if @awaited == ticket { @waiting_since = now }
    :checkpoint(ticket, checkpoint) => if @awaited == ticket { @check_word(checkpoint.number) }
    :finished(ticket, _) => { expect @awaited != ticket }  // A notice that's in time has to count.
    :request(stamp, :restore(_)) => if stamp.ticket > @spent { @check_cleanup(stamp.ticket, disk) }
    else => {}
  }
}

pub fn Audit.check_ending(self, night: Night) {
  expect night.log.size == @entries_read and night.disk.files == @standing_files()
  @check_no_group_is_short(night.disk)
  match night.ending {
    :finished => { expect @jobs_done == @model.jobs.size }
    :out_of_time => { expect @stage == :closed }
  }
}

fn Audit.open_job(edit self, stored: [File]) {
  if @jobs_done < @model.jobs.size { @found = stored }
  @stage = :between_jobs
  @waiting_since = @now
  @stands = List.filled(@model.jobs.get(@jobs_done)?.steps.size else 0, false)
  @held = @stands.map(_ => 0)
}

fn Audit.job(self) -> read ModelJob { @model.jobs[@jobs_done] }

fn Audit.next_step(self) -> Size { @stands.find(false) else panic("every step stands") }

fn Audit.standing_files(self) -> Contents {
  var standing = @model.files_after((job, index) => {
    step = @model.jobs[job].steps[index]
    if job > @jobs_done { return 0s }
    if job < @jobs_done or @stands[index] { step.takes } else { step.interval * @held[index] }
  })

  standing.retain((file, _) => not @rolled_off.has(file))
  standing
}

// Returns the most work that the running step can have done.
fn Audit.most_worked(self) -> Duration {
  @job().steps[@next_step()].interval * @held[@next_step()] + (@now - @ordered_at)
}

fn Audit.read_log(edit self, log: [Entry], letter: Letter?, disk: Disk) {
  for entry in log[@entries_read..] {
    printed = report.describe(entry.event, @model.servers)
    lines: List<Text> = printed.lines().map(line => "{line.trim()}")
    match entry.event {
      :job_started(_, _, _) => @check_start(lines)
      :step_finished(_, _, _) =>
        @check_notice(letter else panic("nothing has arrived"), lines, disk)
      :job_finished(_) => @check_completion(printed, disk)
      :silence(_, _, _) => @check_silence(printed)
      :recovery(_) => @check_plan(lines)
      :window_closed(_, _, _) => @check_closing(lines)
      :shut_out(_) | :crashed(_) | :rebooted(_) | :cut_off(_, _) | :notice_lost(_) => {}
    }
  }

  @entries_read = log.size
}

// Returns the latest life that each server has answered the roll call from.
fn Audit.end_roll_call(edit self, wait: Duration) -> List<Life> {
  lives = @answers.map(((_, life)) => life)
  latest =
    lives.filter(life => lives.all(each => each.server != life.server or each.boot <= life.boot))
  expect latest.size == @model.servers.size or @now - @waiting_since >= wait
  (@last_roll_call, _) = @answers.last() else panic("nobody has answered")
  @answers = []
  latest
}

fn Audit.next_in_turn(self, present: [Life]) -> Life {
  last = @holder?.server else -1
  present.min_by(life => (life.server - last - 1).floor_mod(@model.servers.size))
    else panic("nobody is present")
}

fn Audit.holder_name(self) -> Text {
  @model.servers[@holder?.server else panic("there's no server")]
}

fn Audit.check_start(edit self, lines: [Text]) {
  expect @stage == :between_jobs
  present = @end_roll_call(wait: 10s)
  @holder = @next_in_turn(present)
  expect lines == ["{@job().name} starts on {@holder_name()}"] + @pin_lines("is")
  @stage = :working
  @waiting_since = @now
}

// A new order is for the first step that doesn't stand, with the files that were printed for it.
fn Audit.check_order(edit self, ticket: Ticket, order: Order, letter: Letter) {
  @last_order = max(@last_order, ticket)
  if ticket <= @spent or @stage is :silent | :planned | :closing { return }
  :server(server) = letter.to else panic("only servers take orders")
  expect @stage == :working and @holder == Life { server, boot: order.boot }
  expect @awaited is none or @awaited == ticket
  step = @job().steps[@next_step()]
  expect order.job == @job().name and order.step.name == step.name
  expect order.step.accesses.map(access => access.file) == step.used.map(use => use.file)
  expect (order.resumes_from?.number else 0) == @held[@next_step()]
  if @awaited is none {
    @ordered_at = @now
    @heard = 0
  }

  @awaited = ticket
}

fn Audit.check_word(edit self, number: Int) {
  step = @job().steps[@next_step()]
  expect step.interval > 0s and @held[@next_step()] < number <= step.checkpoint_count()
  expect step.interval * number <= @most_worked()
  @heard = max(@heard, number)
  @waiting_since = @now
}

// A step stands from when its own notice arrives, and all of its output is there by then.
fn Audit.check_notice(edit self, letter: Letter, lines: [Text], disk: Disk) {
  :finished(ticket, _) = letter.message else panic("a step finished without a notice")
  expect @awaited == ticket
  expect lines[0] == "{@job().name}.{@job().steps[@next_step()].name} finished"
  expect @job().steps[@next_step()].takes <= @most_worked()
  @held[@next_step()] = 0
  @stands[@next_step()] = true
  @awaited = none
  @spent = ticket
  @waiting_since = @now
  expect disk.files == @standing_files()
  @check_roll_off(lines[1..])
}

// A generation goes as soon as enough newer ones are safe, unless a restart could need it.
fn Audit.check_roll_off(edit self, lines: [Text]) {
  unfinished = @left_to_create(@stands)
  at_risk = @left_to_create(keeping.never_repeated(@job().steps, @stands))
  counted = @standing_files().keys().filter(file => not unfinished.has(file))
  going = @model.too_old(counted, safe: counted.filter(file => not at_risk.has(file)))
    .filter(file => not keeping.could_need(file, @job().steps, @stands))
  expect lines == going.map(file => "roll off {file}")
  @rolled_off.extend(going)
  if not going.is_empty() { @stage = :rolling_off }
}

fn Audit.left_to_create(self, kept: [Bool]) -> Set<File> {
  var left = Set<File>()
  for index, step in @job().steps {
    for use in step.used {
      if use.verb == "create" and not kept[index] { left.add(use.file) }
    }
  }

  left
}

fn Audit.check_completion(edit self, printed: Str, disk: Disk) {
  expect @stage == :working and not @stands.has(false)
  expect printed == "{@job().name} is complete"
  @jobs_done += 1
  @open_job(disk.files.keys())
}

fn Audit.check_silence(edit self, printed: Str) {
  step = @job().steps[@next_step()]
  expect @stage == :working and @now - @waiting_since >= 1m
  expect printed == "no word of {@job().name}.{step.name} from {@holder_name()}"
  if @awaited is not none { @held[@next_step()] = max(@held[@next_step()], @heard) }
  @awaited = none
  @stage = :silent
  @waiting_since = @now
}

// A plan keeps all that it can, and moves the job unless that would mean keeping less.
fn Audit.check_plan(edit self, lines: [Text]) {
  expect @stage == :silent
  steps = @job().steps
  holder = @holder else panic("there's no server")
  present = @end_roll_call(wait: 1m)
  expect lines[1] == "{@holder_name()} {fate_text(holder, present)}"

  stood = @stands
  interrupted = @next_step()
  @stands = keeping.most_kept(steps, stood, temporaries_lost: not present.has(holder))
  @rolled_off = @rolled_off.difference(@left_to_create(@stands))
  had = @held
  @held = @checkpoints_left(temporaries_lost: not present.has(holder))
  if keeping.can_keep(steps, @stands, temporaries_lost: true)
      and @checkpoints_left(temporaries_lost: true) == @held {
    @holder = @next_in_turn(present)
  }

  expect lines[2] == "restart at {steps[@next_step()].name} on {@holder_name()}"

  var undone = List<ModelStep>()
  for index, step in steps {
    line = lines[3 + index]
    if @stands[index] {
      expect line == "keep   {step.name}"
    } else if @held[index] > 0 {
      expect line
        == "resume {step.name} from checkpoint {@held[index]} of {step.checkpoint_count()}"
      if index == interrupted { undone.push(step) }
    } else if had[index] > 0 {
      file = keeping.checkpoint_depends_on(steps, @stands, index, temporaries_lost: true)
        else panic("the checkpoint could have stood")
      expect line == "repeat {step.name}: its checkpoint depends on {file}"
      undone.push(step)
    } else if stood[index] {
      reasons = keeping.reasons_to_repeat(steps, @stands, index)
      expect reasons.map(reason => "repeat {step.name}: {reason}").has(line)
      undone.push(step)
    } else if index == interrupted {
      expect line == "repeat {step.name}: no completion notice came"
      undone.push(step)
    } else {
      expect line == "run    {step.name}"
    }
  }

  expect lines[3 + steps.size..] == @cleanup_lines(undone) + @pin_lines("is still")
  @stage = :planned
}

fn Audit.checkpoints_left(self, temporaries_lost: Bool) -> List<Int> {
  List.filled_by(@held.size, index => {
    cause = keeping.checkpoint_depends_on(@job().steps, @stands, index, temporaries_lost)
    if cause is none { @held[index] } else { 0 }
  })
}

fn fate_text(holder: Life, present: [Life]) -> Str {
  match present.first_where(life => life.server == holder.server) {
    none => "doesn't answer, so its temporary files count as lost"
    some(life) if life != holder => "has rebooted, so its temporary files are lost"
    some(_) => "is still up"
  }
}

// Every step that stands is kept, and no checkpoint is, whatever the program says.
fn Audit.check_closing(edit self, lines: [Text]) {
  expect @stage is :between_jobs | :working | :silent
  var expected: List<Text> = ["the batch window closes, so the chain stops in {@job().name}"]
  var undone = List<ModelStep>()
  for index, step in @job().steps {
    if @stands[index] { continue }
    expected.push("{step.name} hasn't finished")
    if index == @next_step() or @held[index] > 0 { undone.push(step) }
  }

  @held = @stands.map(_ => 0)
  expect lines == expected + @cleanup_lines(undone)
  @awaited = none
  @stage = :closing
}

// The store gets a cleanup before any later order goes out, and it leaves just what stands.
fn Audit.check_cleanup(edit self, ticket: Ticket, disk: Disk) {
  expect @stage is :planned | :rolling_off | :closing and @last_order < ticket
  expect disk.files == @standing_files()
  @check_no_group_is_short(disk)
  @spent = ticket
  @waiting_since = @now
  @stage = if @stage is :closing { :closed } else { :working }
}

// The window could close after any removal. So whatever the rule for rolling off is, each group
// must still have as many whole generations as when the job began.
fn Audit.check_no_group_is_short(self, disk: Disk) {
  unfinished = if @stands.has(false) { @left_to_create(@stands) } else { Set() }
  left = group_sizes(disk.files.keys().filter(file => not unfinished.has(file)))
  for group, size in group_sizes(@found) { expect (left.get(group) else 0) >= size }
}

fn group_sizes(stored: [File]) -> Map<Text, Int> {
  var sizes = Map<Text, Int>()
  for file in stored {
    if file is :generation(group, _) { sizes.increment(group) }
  }

  sizes
}

fn Audit.cleanup_lines(self, undone: [ModelStep]) -> List<Text> {
  standing = @standing_files()
  var lines = List<Text>()
  for use in undone.flat_map(step => step.used) {
    if use.verb == "read" or use.file is :temporary(_) { continue }
    lines.push_unique(match standing.get(use.file) {
      some(kept) => "cut    {use.file} back to {kept.size.with_noun("record", "records")}"
      none => "remove {use.file}"
    })
  }

  lines
}

fn Audit.pin_lines(self, verb: Str) -> List<Text> {
  var lines = List<Text>()
  for use in @job().steps.flat_map(step => step.used) {
    if use.file is :generation(_, _) { lines.push_unique("{use.word} {verb} {use.file}") }
  }

  lines
}
