import ./files { File }

const log = File.plain("LOG")

fn stamp(ticket: Int, sequence: Int) -> Stamp { Stamp { ticket, sequence } }
fn append(record: u64) -> Operation { :append(log, Frozen.of([record])) }
fn empty_store() -> Store { Store(Map.of_pairs([(log, 0)])) }

test "a repeated append is answered again, but only written once" {
  var store = empty_store()
  for _ in 0..2 {
    expect store.serve(stamp(1, 0), append(7)) == :answer(stamp(1, 0), :length(log, 1))
  }

  _ = store.serve(stamp(1, 1), append(8))
  expect store.serve(stamp(1, 0), append(7)) == :refusal(stamp(1, 0))
  expect store.disk.files[log] == [7, 8]
}

test "a cleanup removes partial output, and shuts out the server that wrote it" {
  var store = empty_store()
  _ = store.serve(stamp(1, 0), append(7))
  _ = store.serve(stamp(2, 0), append(8))
  _ = store.serve(stamp(2, 1), :create(:plain("NEW")))
  _ = store.serve(stamp(3, 0), :restore(Map.of_pairs([(log, 1), (:plain("NEW"), none)])))
  expect store.serve(stamp(2, 2), append(9)) == :refusal(stamp(2, 2))
  expect store.disk.files == Map.of_pairs([(log, [7])])
}

test "a late copy of a cleanup doesn't cut off the work that followed it" {
  var store = empty_store()
  cleanup = Operation.restore(Map.of_pairs([(log, 0)]))
  _ = store.serve(stamp(1, 0), cleanup)
  _ = store.serve(stamp(2, 0), append(7))
  _ = store.serve(stamp(1, 0), cleanup)
  expect store.disk.files[log] == [7]
}
