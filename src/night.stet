// Runs the nodes on a simulated clock and network. They share nothing but the letters that it
// carries between them.
import random
import ./batch { Batch }
import ./controller { Controller, Ending }
import ./events { Entry, Event }
import ./faults { Faults }
import ./files { Disk }
import ./messages { Letter, Life, Message, Node, Order, Outbox, Ticket }
import ./network { Network }
import ./server { Server }
import ./store { Store }

const tick = 1s
const cut_off_duration = 3m

pub data Night { log: List<Entry>, ending: Ending, disk: Disk }

type World {
  now: Duration = 0s,
  controller: Controller,
  store: Store,
  machines: List<Machine>,
  network: Network,
  faults: Faults,
  rng: random.Rng,  // This decides when servers crash.
  log: List<Entry> = [],
}

// A server, and what is about to go wrong with it.
type Machine {
  power: Power,
  crashes_at: Duration? = none,
  cut_off_at: Duration? = none,
  cut_off_until: Duration = 0s,
  doomed_notice: Ticket? = none,
}

type Power = up(Server) | down(until: Duration, next: Life)

pub fn run(batch: Batch, faults: Faults = Faults {}) -> Night {
  run_watched(batch, faults, (_, _) => {})
}

// So that tests can follow a night, this calls `watch` after each tick and each delivery.
fn run_watched(batch: Batch, faults: Faults, watch: fn(World, Letter?)) -> Night {
  var world = World {
    controller: Controller(batch),
    store: Store(batch.lengths),
    machines: List.filled_by(batch.servers.size, index => {
      Machine { power: :up(Server(Life { server: index, boot: 0 })) }
    }),
    network: Network(faults.flaws, random.stream(faults.seed, 0)),
    rng: random.stream(faults.seed, 1),
    faults,
  }

  loop {
    if world.controller.ending() is some(ending) {
      return Night { log: take world.log, ending, disk: world.store.disk }
    }

    world.run_one_tick(watch)
  }
}

fn World.run_one_tick(edit self, watch: fn(World, Letter?)) {
  var out = Outbox { from: :controller }
  @controller.tick(@now, edit out)
  @post(out)
  for index in 0..@machines.size {
    @apply_faults(index)
    @tick_server(index)
  }

  watch(self, none)
  next_tick = @now + tick
  while @network.next_before(next_tick) is some((arrives, letter)) {
    @now = arrives
    @deliver(letter)
    watch(self, letter)
  }

  @now = next_tick
}

fn World.tick_server(edit self, index: Size) {
  :up(server) = edit @machines[index].power else return
  var out = Outbox { from: :server(index) }
  server.tick(@now, edit out)
  @post(out)
}

fn World.deliver(edit self, letter: Letter) {
  var out = Outbox { from: letter.to }
  match letter.to {
    :controller => @controller.receive(@now, letter.message, edit out)
    :server(index) => @deliver_to_server(index, letter.message, edit out)
    :store => {
      :request(stamp, operation) = letter.message else panic("not for the store")
      out.send(letter.from, @store.serve(stamp, operation))
    }
  }

  @post(out)
}

fn World.deliver_to_server(edit self, index: Size, message: Message, edit out: Outbox) {
  :up(server) = edit @machines[index].power else return
  ticket_before = server.latest_ticket
  server.receive(@now, message, edit out)
  has_begun = server.latest_ticket != ticket_before
  if has_begun and message is :order(ticket, order) { @arm_fault(index, ticket, order) }
}

fn World.arm_fault(edit self, index: Size, ticket: Ticket, order: Order) {
  position = @faults.script.find_where(
    fault => fault.job == order.job and fault.step == order.step.name
  ) else return

  // By then the step has written about half of the output that was left.
  midway = (@now + order.time_left() / 5 * 3).round_down(tick)
  match @faults.script.remove(position).kind {
    :crash => @machines[index].crashes_at = midway
    :cut_off => @machines[index].cut_off_at = midway
    :lose_notice => @machines[index].doomed_notice = ticket
  }
}

fn World.apply_faults(edit self, index: Size) {
  if @machines[index].power is :down(until, life) {
    if @now >= until { @boot(life) }
  } else if @is_due(@machines[index].crashes_at) or @crashes_by_chance() {
    @crash(index)
  }

  if @is_due(@machines[index].cut_off_at) {
    @machines[index].cut_off_at = none
    @machines[index].cut_off_until = @now + cut_off_duration
    @note(:cut_off(index, @machines[index].cut_off_until))
  }
}

fn World.crash(edit self, index: Size) {
  :up(server) = @machines[index].power else panic("it's already down")
  next = Life { server: index, boot: server.life.boot + 1 }
  @machines[index] = Machine { power: :down(@now + @faults.reboot, next) }
  @note(:crashed(index))
}

fn World.boot(edit self, life: Life) {
  @machines[life.server] = Machine { power: :up(Server(life)) }
  @note(:rebooted(life.server))
}

fn World.crashes_by_chance(edit self) -> Bool {
  @faults.crash_every is some(interval) and @rng.below(interval.ms()) < tick.ms()
}

fn World.is_due(self, time: Duration?) -> Bool { time is some(due) and @now >= due }

fn World.post(edit self, take out: Outbox) {
  Outbox { letters, events, .. } = take out
  for event in take events { @note(event) }
  for letter in take letters { @send(letter) }
}

fn World.send(edit self, take letter: Letter) {
  if letter.from is :server(index)
      and letter.message is :finished(ticket, _)
      and @machines[index].doomed_notice == ticket {
    return @note(:notice_lost(index))
  }

  @network.send(max(@reachable_at(letter.from), @reachable_at(letter.to)), letter)
}

// Letters to and from a server that's cut off are held up, and all arrive once it's back.
fn World.reachable_at(self, node: Node) -> Duration {
  if node is :server(index) { max(@now, @machines[index].cut_off_until) } else { @now }
}

fn World.note(edit self, take event: Event) { @log.push(Entry { time: @now, event }) }
