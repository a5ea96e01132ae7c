// Runs the nodes on a simulated clock and network. They share nothing but the letters that it
// carries between them.
import random
import ./batch { Batch }
import ./controller { Controller, Ending }
import ./events { Entry, Event }
import ./files { Disk }
import ./messages { Letter, Life, Outbox }
import ./network { Network }
import ./server { Server }
import ./store { Store }

const tick = 1s

pub data Night { log: List<Entry>, ending: Ending, disk: Disk }

type World {
  now: Duration = 0s,
  controller: Controller,
  store: Store,
  servers: List<Server>,
  network: Network,
  log: List<Entry> = [],
}

pub fn run(batch: Batch) -> Night {
  var world = World {
    controller: Controller(batch),
    store: Store(batch.lengths),
    servers: List.filled_by(batch.servers.size, index => Server(Life { server: index, boot: 0 })),
    network: Network(random.new(0)),
  }

  loop {
    if world.controller.ending() is some(ending) {
      return Night { log: take world.log, ending, disk: world.store.disk }
    }

    world.run_one_tick()
  }
}

fn World.run_one_tick(edit self) {
  var out = Outbox { from: :controller }
  @controller.tick(@now, edit out)
  @post(out)
  for index in 0..@servers.size { @tick_server(index) }

  next_tick = @now + tick
  while @network.next_before(next_tick) is some((arrives, letter)) {
    @now = arrives
    @deliver(letter)
  }

  @now = next_tick
}

fn World.tick_server(edit self, index: Size) {
  var out = Outbox { from: :server(index) }
  @servers[index].tick(@now, edit out)
  @post(out)
}

fn World.deliver(edit self, letter: Letter) {
  var out = Outbox { from: letter.to }
  match letter.to {
    :controller => @controller.receive(@now, letter.message, edit out)
    :server(index) => @servers[index].receive(@now, letter.message, edit out)
    :store => {
      :request(stamp, operation) = letter.message else panic("not for the store")
      out.send(letter.from, @store.serve(stamp, operation))
    }
  }

  @post(out)
}

fn World.post(edit self, take out: Outbox) {
  Outbox { letters, events, .. } = take out
  for event in take events { @note(event) }
  for letter in take letters { @network.send(@now, letter) }
}

fn World.note(edit self, take event: Event) { @log.push(Entry { time: @now, event }) }
