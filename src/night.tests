import ./helpers { batch_of }

test "a batch with nothing to do finishes" {
  expect run(batch_of(each("servers a", "servers a; job J", "servers a; job J; step S 1s"))).ending
    == :finished
}

test "steps write their records to the store, and temporary files never reach it" {
  night = run(batch_of("""
    servers a b; file LOG 3
    job J; step A 1m; create &&T 5; step B 1m; read &&T; create OUT 7; append LOG 2
    job K; step C 1m; append OUT 1; create EMPTY 0
    """))
  expect night.disk.files.map((file, records) => "{file} {records.size}")
    == ["LOG 5", "OUT 8", "EMPTY 0"]
}
