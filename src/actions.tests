import ./helpers { play, reply, town_of }

test "the reply to a bargain says what it still needs" {
  var town = town_of([("ann", "C2", 1), ("bob", "I2", 0)])
  expect reply(edit town, "ann", "buy 1 fish from acadja")
    == "You offer to buy 1 fish from acadja at 9."
  expect reply(edit town, "bob", "buy 1 fish from acadja").ends_with("type `go acadja`.")
  expect reply(edit town, "ann", "sell 1 fish to bob at 5").ends_with("bob hasn't agreed to that.")
  expect reply(edit town, "bob", "buy 1 fish from ann at 5").ends_with("type `meet ann`.")
}

test "nothing can be done between the report and the dawn" {
  var town = town_of([("ann", "C2", 1)])
  _ = play(edit town, clock.dusk)
  expect reply(edit town, "ann", "buy 1 fish at 5") fails Refusal { .. }
}
