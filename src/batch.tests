fn mistake_in(text: Str) -> Text {
  _ = parse(text) catch e { return "{e.line else 0}: {e.message}" }
  "no mistake"
}

test "generations are numbered from 1, oldest first" {
  batch = parse("servers a b  # a comment\n\nfile BANK.LOG 3\ngroup DAY 5 7\ngroup NEW")
  expect batch.servers == ["a", "b"]
  expect batch.groups == Set.of(["DAY", "NEW"])
  expect batch.lengths == Map.of_pairs([
    (:plain("BANK.LOG"), 3),
    (:generation("DAY", 1), 5),
    (:generation("DAY", 2), 7),
  ])
}

test "a mistake in a declaration is reported with its line" {
  expect mistake_in("") == "0: there are no servers"
  expect mistake_in("servers a a") == "1: there's already a server named a"
  expect mistake_in("servers a.b") == "1: `a.b` isn't a name"
  expect mistake_in("servers a\nfile A") == "2: expected `file NAME RECORDS`"
  expect mistake_in("file A -1") == "1: `-1` isn't a number of records"
  expect mistake_in("file A. 1") == "1: `A.` isn't a file name"
  expect mistake_in("file A.G0001 1") == "1: `A.G0001` is the exact name of a generation"
  expect mistake_in("file A 1\ngroup A") == "2: there's already a file or group named A"
  expect mistake_in("group A\nfile A 1") == "2: there's already a file or group named A"
}
