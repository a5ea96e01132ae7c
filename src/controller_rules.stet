// The terms that the controller's claims use.
part of controller

// Whether each new letter has the current ticket, and asks for just what this phase is for.
spec fn Controller.has_sent_what_it_may(self, before: Outbox, after: Outbox) -> Bool {
  every index in before.letters.size..after.letters.size { @may_send(after.letters[index]) }
}

spec fn Controller.may_send(self, letter: Letter) -> Bool {
  match (@phase, letter.to, letter.message) {
    (:calling_roll(_), :server(_), :roll_call(ticket)) => ticket == @ticket
    (:running(_), :server(server), :order(ticket, order)) => ticket == @ticket
      and @current is some(assignment)
      and assignment.holder == Life { server, boot: order.boot }
      and assignment.is_next_order(order)
    (:cleaning_up(planned) | :closing(planned), :store, :request(stamp, :restore(restores))) =>
      stamp.ticket == @ticket and restores == planned
    else => false
  }
}

// Whether an order has the first unfinished step as it was pinned, and the recorded lengths.
spec fn Assignment.is_next_order(self, order: Order) -> Bool {
  order.job == @journal.job.name
    and @journal.lists_temporaries(order.temporaries, order.step)
    and any index, step in @journal.job.steps { @journal.is_next(index) and order.step == step }
}

spec fn is_reply_to(message: Message, ticket: Ticket) -> Bool {
  match message {
    :present(answered, _) | :heartbeat(answered) | :finished(answered, _) => answered == ticket
    :answer(stamp, _) => stamp.ticket == ticket
    else => false
  }
}

// Whether it's asking for just what it was before, under the same ticket.
spec fn Controller.is_still_waiting(self, before: Controller) -> Bool {
  @ticket == before.ticket and identical(@current, before.current) and match before.phase {
    :calling_roll(_) => @phase is :calling_roll(_)
    :running(_) => @phase is :running(_)
    :cleaning_up(_) | :closing(_) | :stopped(_) => identical(@phase, before.phase)
  }
}

// The life that a message answers this roll call from.
spec fn answer_in(message: Message, ticket: Ticket) -> Life? {
  if message is :present(answered, life) and answered == ticket { life } else { none }
}

// The latest life that a server has answered from, counting an answer that has just come.
spec fn latest_boot(roll: RollCall, answer: Life?, server: Size) -> Int? {
  earlier = roll.boots.get(server)
  life = answer else return earlier
  if life.server != server or (earlier is some(boot) and boot > life.boot) {
    earlier
  } else {
    life.boot
  }
}
