import ./helpers { heard_by, play, say, square_of, town_of }

fn three_traders() -> Town {
  town_of([("ann", "C2", 9), ("bob", "P10", 0), ("cy", "P2", 0)])
}

test "an agreed meeting brings both canoes together, wherever else they're sent" {
  var town = three_traders()
  say(edit town, ["ann: sell 2 fish to bob at 5", "bob: buy 2 fish from ann at 5"])
  say(edit town, ["ann: meet bob", "bob: accept ann", "bob: go r3"])
  appointment = town.meetings[0].appointment

  heard = heard_by(play(edit town, appointment.start), "bob")
  expect heard.has("You set off for your meeting {appointment.label()}.")
  expect town.fleet.hulls[each("ann", "bob")].square == appointment.square
  expect town.fleet.hulls["bob"].cargo.fish == 2
  expect play(edit town, 6).misses.is_empty() and town.meetings.is_empty()
}

test "a proposal can be accepted for half an hour, and then lapses" {
  var town = three_traders()
  say(edit town, ["ann: meet bob"])
  expect play(edit town, time_to_answer).misses.is_empty()
  if each(true, false) { return say(edit town, ["bob: accept ann"]) }

  expect play(edit town, 1).misses == ["ann's proposal to meet bob lapsed."]
  expect say(edit town, ["bob: accept ann"]) fails Refusal { .. }
}

test "accepting one proposal ends another that clashes with it" {
  var town = three_traders()
  say(edit town, ["ann: meet bob after 12:00", "cy: meet bob after 12:00", "bob: accept cy"])
  expect say(edit town, ["bob: accept ann"]) fails Refusal { .. }
}

test "a host can't accept for the guest, ask twice, or meet a landing or itself" {
  var town = three_traders()
  say(edit town, ["ann: meet bob"])
  command = each(
    "accept bob",
    "accept ann",
    "meet bob",
    "meet ann",
    "meet kitchen",
    "meet nobody",
    "cancel cy",
  )
  expect say(edit town, ["ann: {command}"]) fails Refusal { .. }
}

test "calling off a meeting frees both canoes, and is a missed connection" {
  var town = three_traders(), news = News {}
  say(edit town, ["ann: meet bob", "bob: accept ann"])
  cancel(edit town, edit news, "bob", "ann")
  expect news.misses == ["bob called off meeting ann."]

  _ = play(edit town, 30)
  expect square_of(town, "ann") == "C2" and square_of(town, "bob") == "P10"
}

test "a meeting with no trade is a missed connection" {
  var town = three_traders()
  say(edit town, ["ann: meet bob", "bob: accept ann"])
  expect play(edit town, 30).misses == ["ann met bob, but nothing changed hands."]
}

test "paddling away ends a meeting that has begun" {
  var town = three_traders()
  say(edit town, ["ann: meet bob after 08:00", "bob: accept ann"])
  _ = play(edit town, 24)
  say(edit town, ["bob: go gardens"])
  expect town.meetings.is_empty() and town.fleet.hulls["ann"].diary.is_empty()
}

test "a sale either way saves a meeting from being missed, even if it's then called off" {
  var town = town_of([("ann", "C2", 1), ("bob", "C2", 1)]), news = News {}
  (seller, buyer) = each(("ann", "bob"), ("bob", "ann"))
  say(edit town, ["ann: meet bob", "bob: accept ann"])
  say(edit town, ["{seller}: sell 1 fish at 5", "{buyer}: buy 1 fish at 5"])
  expect play(edit town, 1).trades.size == 1

  if each(true, false) { cancel(edit town, edit news, "bob", "ann") }
  expect news.misses.is_empty()
    and play(edit town, 11).misses.is_empty()
    and town.meetings.is_empty()
}

test "a proposal is reported as lapsed when its host or its guest leaves the lake" {
  var town = three_traders(), news = News {}
  say(edit town, ["ann: meet bob"])
  _ = town.haul_out(edit news, each("ann", "bob"))
  expect news.misses == ["ann's proposal to meet bob lapsed."] and town.meetings.is_empty()
}

test "a host waits for at most four answers at once" {
  var town = town_of([
    ("ann", "C2", 0),
    ("bob", "C2", 0),
    ("cy", "C2", 0),
    ("di", "C2", 0),
    ("ed", "C2", 0),
    ("flo", "C2", 0),
  ])
  for guest in ["bob", "cy", "di", "ed"] { say(edit town, ["ann: meet {guest}"]) }
  expect say(edit town, ["ann: meet flo"]) fails Refusal { .. }
  say(edit town, ["bob: cancel ann", "ann: meet flo"])
}

test "a canoe that's held at one meeting isn't sent off early for the next" {
  var town = town_of([("ann", "C10", 9), ("bob", "D10", 0), ("cy", "P2", 0)])
  say(edit town, ["ann: go d10"])
  _ = play(edit town, 1)
  say(edit town, ["ann: meet bob", "bob: accept ann", "ann: meet cy after 17:00", "cy: accept ann"])
  say(edit town, ["ann: go c10"])
  _ = play(edit town, 5)

  // Her course crosses the meeting place just as the meeting begins.
  expect town.meetings[0].appointment.label() == "at D10 at 06:35"
  say(edit town, ["ann: go g10"])
  heard = heard_by(play(edit town, 12), "ann")
  expect heard.filter(text => text.starts_with("You ")) == ["You reach G10."]
  expect square_of(town, "ann") == "G10"
}
