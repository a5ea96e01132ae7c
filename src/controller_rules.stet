// The terms that the controller's claims use.
part of controller

// Whether each new letter has the current ticket, and asks for just what this phase is for.
spec fn Controller.has_sent_what_it_may(self, before: Outbox, after: Outbox) -> Bool {
  every index in before.letters.size..after.letters.size { @may_send(after.letters[index]) }
}

spec fn Controller.may_send(self, letter: Letter) -> Bool {
  match (@phase, letter.to, letter.message) {
    (:calling_roll(_), :server(_), :roll_call(ticket)) => ticket == @ticket
    (:running(_), :server(server), :order(ticket, order)) => ticket == @ticket
      and @current is some(assignment)
      and assignment.holder == Life { server, boot: order.boot }
      and assignment.is_next_order(order)
    (:cleaning_up(planned) | :closing(planned), :store, :request(stamp, :restore(restores))) =>
      stamp.ticket == @ticket and restores == planned
    else => false
  }
}

// Whether an order has the first unfinished step as it was pinned, and the recorded lengths.
spec fn Assignment.is_next_order(self, order: Order) -> Bool {
  order.job == @journal.job.name
    and @journal.lists_temporaries(order.temporaries, order.step)
    and any index, step in @journal.job.steps { @journal.is_next(index) and order.step == step }
}
