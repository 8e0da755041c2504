import ./helpers { at, heard_by, play, square_of, town_of }

test "a canoe paddles to the nearest side of a landing, and stays there" {
  var town = town_of([("ann", "I2", 0)])
  expect set_course(edit town, "ann", "acadja") == at("C2")
  _ = play(edit town, 1)
  expect square_of(town, "ann") == "F2"
  expect heard_by(play(edit town, 5), "ann").count(text => text == "You reach C2.") == 1
  expect square_of(town, "ann") == "C2"
}

test "a load of over 30 kg slows a canoe, and one of over 70 kg slows it more" {
  (fish, turns) = each((3, 1), (4, 2), (7, 2), (8, 3))
  var town = town_of([("ann", "H6", fish)])
  _ = set_course(edit town, "ann", "k6")
  for turn in 1..=turns {
    _ = play(edit town, 1)
    expect (square_of(town, "ann") == "K6") == (turn == turns)
  }
}

test "a resting canoe drifts round with the current" {
  var town = town_of([("ann", "N3", 0)])
  _ = play(edit town, 3)
  expect square_of(town, "ann") == "O5"
}

test "nobody can paddle into the reeds or off the map" {
  var town = town_of([("ann", "I2", 0)])
  expect set_course(edit town, "ann", each("a1", "z9", "nobody")) fails Refusal { .. }
}

test "a canoe stays where it is overnight" {
  var town = town_of([("ann", "I2", 0)])
  _ = play(edit town, 145)
  expect (town.day, town.fleet.now) == (2, 0) and square_of(town, "ann") == "I2"
}
