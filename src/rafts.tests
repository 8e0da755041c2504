import ./helpers { heard_by, new_town, play, play_until, say, square_of, town_of }

test "a trade across the current is finished only if the canoes are tied" {
  var town = town_of([("ann", "E2", 9), ("bob", "E3", 0), ("cy", "E4", 0)])
  say(edit town, ["ann: sell 9 fish to cy at 1", "cy: buy 9 fish from ann at 1"])
  are_tied = each(true, false)
  if are_tied { say(edit town, ["ann: tie bob", "cy: tie bob"]) }

  _ = play(edit town, 3)
  squares = ["ann", "bob", "cy"].map(name => square_of(town, name)).join(" ")
  expect squares == if are_tied { "H2 H3 H4" } else { "E2 H3 E4" }
  expect town.fleet.hulls["cy"].cargo.fish == if are_tied { 9 } else { 0 }
}

test "a leader in still water holds its raft against the current, until it unties" {
  var town = town_of([("ann", "E2", 0), ("bob", "E3", 0)])
  say(edit town, ["bob: tie ann"])
  _ = play(edit town, 3)
  expect square_of(town, "ann") == "E2" and square_of(town, "bob") == "E3"

  say(edit town, ["ann: untie"])
  _ = play(edit town, 1)
  expect square_of(town, "bob") == "F3"
}

test "a tied canoe doesn't drift while the head of its raft paddles through the current" {
  var town = new_town(["ann", "bob", "cy", "di"])
  say(edit town, ["ann: go g2", "bob: go g2", "di: go g2", "cy: go h2"])
  _ = play_until(edit town, "6:05")
  say(edit town, ["bob: meet di", "di: accept bob", "cy: tie bob"])
  _ = play_until(edit town, "6:35")
  say(edit town, ["ann: go g3"])
  _ = play_until(edit town, "6:40")
  say(edit town, ["bob: tie ann", "ann: go c2"])
  for _ in 0..2 {
    _ = play(edit town, 1)
    expect square_of(town, "bob") == "G2" and square_of(town, "cy") == "H2"
    expect town.helms.get("cy") == :tied("bob")
  }
}

test "a canoe that would run aground is left behind" {
  var town = town_of([("ann", "F3", 0), ("bob", "F2", 0), ("cy", "F1", 0)])
  say(edit town, ["bob: tie ann", "cy: tie bob"])
  expect heard_by(play(edit town, 1), "cy").has("You're no longer tied to bob.")
  expect square_of(town, "cy") == "F1" and mates(town, "ann") == ["bob"]
}

test "a rope can't make a loop, or reach across water" {
  var town = town_of([("ann", "C2", 0), ("bob", "C2", 0), ("cy", "C2", 0), ("di", "E2", 0)])
  say(edit town, ["bob: tie ann", "cy: tie bob"])
  expect say(edit town, [
    "ann: tie {each("ann", "bob", "cy", "di", "acadja", "nobody")}",
  ]) fails Refusal { .. }
}

test "a canoe that leaves the lake takes nobody with it" {
  var town = town_of([("ann", "C2", 0), ("bob", "C2", 0)]), news = News {}
  say(edit town, ["bob: tie ann"])
  _ = town.haul_out(edit news, "ann")
  _ = play(edit town, 1)
  expect leader(town, "bob") == "bob"
}
