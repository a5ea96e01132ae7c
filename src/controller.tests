import ./helpers { batch_of }

// Gives the controller a message, or else a tick, and returns what it sends, in words.
fn Controller.sends(edit self, now: Duration, message: Message? = none) -> List<Text> {
  var out = Outbox { from: :controller }
  if message is some(received) { @receive(now, received, edit out) } else { @tick(now, edit out) }
  out.letters.map(letter => match (letter.to, letter.message) {
    (:server(server), :roll_call(_)) => "call {server}"
    (:server(server), :order(_, order)) => {
      from = if order.resumes_from is some(checkpoint) { " from {checkpoint.number}" } else { "" }
      "{order.step.name}{from} on {server}: {order.step.accesses.map(access => "{access.file}").join(" ")}"
    }
    (:store, :request(_, :restore(restores))) => {
      restores
        .map((file, length) => if length is some(kept) { "{file} to {kept}" } else { "no {file}" })
        .join(", ")
    }
    else => "{letter.message}"
  })
}

// Answers the roll call from both servers.
fn Controller.all_present(edit self, now: Duration, first_boot: Int = 0) -> List<Text> {
  _ = @sends(now, :present(@ticket, Life { server: 0, boot: first_boot }))
  @sends(now, :present(@ticket, Life { server: 1, boot: 0 }))
}

fn Controller.notice(edit self, now: Duration, file: files.File, length: Size) -> List<Text> {
  @sends(now, :finished(@ticket, Map.of_pairs([(file, length)])))
}

fn two_jobs() -> Controller {
  Controller(batch_of("""
    servers a b; group DAY 1
    job J; step A 1m; create DAY(+1) 1; step B 1m; read DAY(0); append DAY(+1) 1
    job K; step C 1m; read DAY(0)
    """))
}

test "jobs take turns on the servers, and each sees the generations that the last one made" {
  var controller = two_jobs()
  expect controller.sends(0s) == ["call 0", "call 1"]
  expect controller.all_present(0s) == ["A on 0: DAY.G0002"]
  expect controller.notice(1m, :generation("DAY", 2), 1) == ["B on 0: DAY.G0001 DAY.G0002"]
  expect controller.notice(2m, :generation("DAY", 2), 2) == ["call 0", "call 1"]
  expect controller.all_present(2m) == ["C on 1: DAY.G0002"]
  expect controller.ending() is none
  expect controller.sends(3m, :finished(controller.ticket, Map())) == []
  expect controller.ending() == :finished
}

test "a server that doesn't answer the roll call is passed over" {
  var controller = two_jobs()
  expect controller.sends(0s, :present(controller.ticket, Life { server: 1, boot: 0 })) == []
  expect controller.sends(10s) == ["A on 1: DAY.G0002"]
}

test "an order is repeated until its first heartbeat, and a repeated notice counts once" {
  var controller = two_jobs()
  order = controller.all_present(0s)
  ticket = controller.ticket
  expect controller.sends(1s) == order
  _ = controller.sends(1s, :heartbeat(ticket))
  expect controller.sends(2s) == []
  _ = controller.notice(3s, :generation("DAY", 2), 1)
  expect controller.sends(3s, :finished(ticket, Map())) == []
  expect controller.assignment().journal.next_step() == 1
}

fn Controller.cleaned_up(edit self, now: Duration) -> List<Text> {
  @sends(now, :answer(Stamp { ticket: @ticket, sequence: 0 }, :restored))
}

test "after a minute's silence, the step is undone and moves, with the same generations" {
  var controller = two_jobs()
  _ = controller.all_present(0s)
  _ = controller.notice(0s, :generation("DAY", 2), 1)
  ticket = controller.ticket
  _ = controller.sends(10s, :heartbeat(ticket))
  expect controller.sends(69s) == []
  expect controller.sends(70s) == ["call 0", "call 1"]
  expect controller.all_present(70s) == ["DAY.G0002 to 1"]

  // A late notice changes nothing, and no step is ordered until the store has answered.
  expect controller.sends(70s, :finished(ticket, Map())) == []
  expect controller.sends(10m) == ["DAY.G0002 to 1"]
  expect controller.cleaned_up(10m) == ["B on 1: DAY.G0001 DAY.G0002"]
}

// B has fallen silent on the first server, and the roll is being called.
fn silent_with_a_temporary() -> Controller {
  var controller =
    Controller(batch_of("servers a b; job J; step A 1m; create &&T 1; step B 1m; read &&T"))
  _ = controller.all_present(0s)
  _ = controller.notice(0s, :temporary("T"), 1)
  _ = controller.sends(1m)
  controller
}

test "a job stays with a server that still has the temporary file it needs" {
  var controller = silent_with_a_temporary()
  _ = controller.all_present(1m)
  expect controller.cleaned_up(1m) == ["B on 0: &&T"]
}

test "a job goes back for a temporary file if its server has rebooted" {
  var controller = silent_with_a_temporary()
  _ = controller.all_present(1m, first_boot: 1)
  expect controller.cleaned_up(1m) == ["A on 1: &&T"]
}

test "a job goes back even on the same server, if that has rebooted" {
  var controller = silent_with_a_temporary()
  _ = controller.sends(1m, :present(controller.ticket, Life { server: 0, boot: 1 }))
  _ = controller.sends(2m)
  expect controller.cleaned_up(2m) == ["A on 0: &&T"]
}

test "a recovery waits for a slow answer from the server with the temporary file" {
  var controller = silent_with_a_temporary()
  _ = controller.sends(60s, :present(controller.ticket, Life { server: 1, boot: 0 }))
  expect controller.sends(119s) == ["call 0", "call 1"]
  _ = controller.sends(119s, :present(controller.ticket, Life { server: 0, boot: 0 }))
  expect controller.cleaned_up(119s) == ["B on 0: &&T"]
}

test "a late answer to an earlier cleanup isn't taken for the current one" {
  var controller = two_jobs()
  _ = controller.all_present(0s)
  _ = controller.sends(1m)
  expect controller.all_present(1m) == ["no DAY.G0002"]
  first_answer = Message.answer(Stamp { ticket: controller.ticket, sequence: 0 }, :restored)
  expect controller.sends(1m, first_answer) == ["A on 1: DAY.G0002"]
  expect controller.sends(1m, first_answer) == []

  // The second cleanup is either another recovery's, or the one that ends the night.
  now = each(2m, 12h)
  _ = controller.sends(now)
  _ = controller.all_present(now)
  expect controller.sends(now, first_answer) == []
  expect controller.sends(now + 1s) == ["no DAY.G0002"] and controller.ending() is none
}

test "an answer to an earlier roll call doesn't show that a server still has its files" {
  var controller = silent_with_a_temporary()
  _ = controller.sends(1m, :present(each(0..controller.ticket), Life { server: 0, boot: 0 }))
  expect controller.sends(1m, :present(controller.ticket, Life { server: 1, boot: 0 })) == []
  _ = controller.sends(2m)
  expect controller.cleaned_up(2m) == ["A on 1: &&T"]
}

test "of two answers from a server, the one from its later life counts, whichever comes first" {
  var controller = silent_with_a_temporary()
  first_boot = each(0, 1)
  _ = controller.sends(1m, :present(controller.ticket, Life { server: 0, boot: first_boot }))
  _ = controller.all_present(1m, first_boot: 1 - first_boot)
  expect controller.cleaned_up(1m) == ["A on 1: &&T"]
}

test "a late heartbeat or notice from an earlier step doesn't count for this one" {
  var controller = two_jobs()
  _ = controller.all_present(0s)
  ticket = controller.ticket
  order = controller.notice(0s, :generation("DAY", 2), 1)
  _ = controller.sends(30s, each(Message.heartbeat(ticket), :finished(ticket, Map())))
  expect controller.sends(31s) == order
  expect controller.sends(1m) == ["call 0", "call 1"]
}

test "when the window closes, a finished step stays even if it wrote a temporary file" {
  var controller = Controller(batch_of("""
    servers a b; window 1h; file LOG 3
    job J; step A 1m; create &&T 1; create OUT 1; append LOG 2; step B 1h; read &&T; append LOG 4
    """))
  _ = controller.all_present(0s)
  lengths: Lengths = Map.of_pairs([(:temporary("T"), 1), (:plain("OUT"), 1), (:plain("LOG"), 5)])
  _ = controller.sends(1m, :finished(controller.ticket, lengths))

  // B is either still running, or has fallen silent.
  _ = controller.sends(59m, each(Message.heartbeat(controller.ticket), none))
  expect controller.sends(1h) == ["LOG to 5"]
  expect controller.cleaned_up(1h) == [] and controller.ending() == :out_of_time
}

// A has fallen silent just before the window closes, and the store is slow to clean up after it.
test "a cleanup that ends after the window has closed isn't followed by an order" {
  var controller =
    Controller(batch_of("servers a b; window 2m; file LOG 3; job J; step A 1m; append LOG 2"))
  _ = controller.all_present(0s)
  _ = controller.sends(1m)
  expect controller.all_present(1m) == ["LOG to 3"]
  expect controller.sends(2m) == ["LOG to 3"]
  expect controller.cleaned_up(5m) == []
  expect controller.sends(5m + 1s) == ["LOG to 3"]
  expect controller.cleaned_up(5m + 1s) == [] and controller.ending() == :out_of_time
}

test "nor is a roll call or a step, if the window closes between two ticks" {
  batch = batch_of("servers a b; window 2010ms; job J; step A 1s; step B 1s; create OUT 1")
  var controller = Controller(batch)
  expect controller.all_present(2010ms) == []

  controller = Controller(batch)
  expect controller.all_present(2009ms) == ["A on 0: "]
  expect controller.sends(2010ms, :finished(controller.ticket, Map())) == []
  expect controller.sends(3s) == ["no OUT"]
}

// A is running on the first server. It writes one record of this file between checkpoints.
fn running_with_checkpoints(output: Str) -> Controller {
  var controller =
    Controller(batch_of("servers a b; job J; step A 9m; checkpoint 1m; create {output} 9"))
  _ = controller.all_present(0s)
  controller
}

fn word(ticket: Ticket, number: Size, output: File = :plain("OUT")) -> Message {
  :checkpoint(ticket, Checkpoint { number, seed: 0, lengths: Map.of_pairs([(output, number)]) })
}

test "a step resumes from the highest checkpoint that was heard of before the silence" {
  var controller = running_with_checkpoints("OUT")
  ticket = controller.ticket
  for number in [1, 3, 2, 1] { _ = controller.sends(30s, word(ticket, number)) }
  expect controller.sends(89s) == []
  expect controller.sends(90s) == ["call 0", "call 1"]
  expect controller.sends(90s, word(ticket, 4)) == []
  expect controller.all_present(90s) == ["OUT to 3"]
  expect controller.cleaned_up(90s) == ["A from 3 on 1: OUT"]

  // The first run's later records are gone, so word of them doesn't count for the second.
  expect controller.sends(2m, word(ticket, 5)) == []
  _ = controller.sends(3m)
  expect controller.all_present(3m) == ["OUT to 3"]
  expect controller.cleaned_up(3m) == ["A from 3 on 0: OUT"]
}

test "a job stays for a checkpoint in a temporary file, unless its server has rebooted" {
  var controller = running_with_checkpoints("&&T")
  _ = controller.sends(0s, word(controller.ticket, 2, :temporary("T")))
  _ = controller.sends(1m)
  (first_boot, expected) = each((0, "A from 2 on 0: &&T"), (1, "A on 1: &&T"))
  _ = controller.all_present(1m, first_boot)
  expect controller.cleaned_up(1m) == [expected]
}

// A is running. It replaces the only generation of DAY, and leaves a temporary file.
fn replacing_a_generation(later_steps: Str) -> Controller {
  var controller = Controller(batch_of("""
    servers a b; window 1h; group DAY 1; limit DAY 1
    job J; step A 1m; read DAY(0); create DAY(+1) 1; create &&T 1; {later_steps}
    """))
  _ = controller.all_present(0s)
  controller
}

fn Controller.notice_of_a(edit self, now: Duration) -> List<Text> {
  @sends(now, :finished(@ticket, Map.of_pairs([(:generation("DAY", 2), 1), (:temporary("T"), 1)])))
}

test "the store is asked to roll a generation off until it answers, and no step is ordered" {
  var controller = replacing_a_generation("step B 1m; read DAY(+1)")
  expect controller.notice_of_a(1m) == ["no DAY.G0001"]
  expect controller.sends(10m) == ["no DAY.G0001"]
  expect controller.cleaned_up(10m) == ["B on 0: DAY.G0002"]
}

test "rolling off goes on past the window, and only a last step's finishes the night" {
  (later_steps, ending) = each(("", Ending.finished), ("step B 1m", :out_of_time))
  var controller = replacing_a_generation(later_steps)
  _ = controller.notice_of_a(59m)
  expect controller.sends(1h) == ["no DAY.G0001"] and controller.ending() is none
  expect controller.cleaned_up(1h) == []
  _ = controller.sends(61m)
  if ending is :out_of_time { _ = controller.cleaned_up(61m) }
  expect controller.ending() == ending
}

test "a generation stays until no restart could go back to the step that read it" {
  var controller = replacing_a_generation("step B 1m; read &&T; step C 1m")
  expect controller.notice_of_a(0s) == ["B on 0: &&T"]
  _ = controller.sends(1m)
  expect controller.all_present(1m, first_boot: 1) == ["no DAY.G0002"]
  expect controller.cleaned_up(1m) == ["A on 1: DAY.G0001 DAY.G0002 &&T"]
  expect controller.notice_of_a(2m) == ["B on 1: &&T"]
  expect controller.sends(3m, :finished(controller.ticket, Map())) == ["no DAY.G0001"]
}
