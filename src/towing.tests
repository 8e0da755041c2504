import random { Rng }
import ./appointments { Appointment }
import ./audit_moves { can_stay_alongside, moves_toward }
import ./clock
import ./helpers {
  any_trader, any_water, at, heard_by, new_town, one_of, plant_meeting, play, reply, say, square_of,
  town_of, trader,
}
import ./news { News }
import ./paddling
import ./random_play { play_at_random, random_command, traders }
import ./views

fn dugout(label: Str, fish: Int = 0) -> Hull { trader(:dugout, label, fish, 60) }

// It's 07:00. The last in a line is launched first, so that the fleet's order is no help to a tow.
fn trio_at_seven(
  ann: Hull = dugout("G2"),
  bob: Hull = dugout("G2"),
  cy: Hull = dugout("G2"),
) -> Town {
  var town = town_of([])
  _ = play(edit town, 12)
  town.fleet.launch("cy", cy)
  town.fleet.launch("bob", bob)
  town.fleet.launch("ann", ann)
  town
}

// Where ann, bob and cy are.
fn squares(town: Town) -> Text {
  ["ann", "bob", "cy"].map(name => square_of(town, name)).join(" ")
}

// Plays turns that each leave these traders on one square, and in which no rope slips.
fn travel_together(edit town: Town, names: [Text], turns: Int) {
  for _ in 0..turns {
    news = play(edit town, 1)
    for name in names {
      expect square_of(town, name) == square_of(town, names[0])
      expect not heard_by(news, name).any(text => text.contains("no longer tied"))
    }
  }
}

test "a trader who is tied to one who paddles comes along, and nobody else does" {
  var town = trio_at_seven()
  say(edit town, ["bob: tie ann"])
  expect reply(edit town, "ann", "go p10") == "You paddle for P10, 20 minutes away."
  travel_together(edit town, ["ann", "bob"], 4)
  expect views.look(town, "bob").starts_with("Day 1, 07:20. You're at P10, tied to ann.")
  expect squares(town) == "P10 P10 G2"
}

test "a tow goes on down the line" {
  var town = trio_at_seven()
  say(edit town, ["bob: tie ann", "cy: tie bob", "ann: go p10"])
  travel_together(edit town, ["ann", "bob", "cy"], 4)
  expect squares(town) == "P10 P10 P10" and rafts.mates(town, "ann") == ["cy", "bob"]
}

test "a rope tows in one direction" {
  var town = trio_at_seven()
  say(edit town, ["bob: tie ann", "cy: tie bob", "bob: go p10"])
  travel_together(edit town, ["bob", "cy"], 4)
  expect squares(town) == "G2 P10 P10"
}

test "a tow that starts alongside is on the same square from the first turn" {
  var town = trio_at_seven(ann: trader(:barge, "G2", 20), bob: trader(:skiff, "H2"))
  say(edit town, ["bob: tie ann", "ann: go p10"])
  travel_together(edit town, ["ann", "bob"], 7)
  expect square_of(town, "ann") != "P10"
  travel_together(edit town, ["ann", "bob"], 1)
  expect squares(town) == "P10 P10 G2"
}

test "either end can drop a tow" {
  var town = trio_at_seven()
  say(edit town, ["bob: tie ann", "ann: go p10", "{each("ann", "bob")}: untie"])
  _ = play(edit town, 4)
  expect squares(town) == "P10 G2 G2"
}

test "a towed trader can paddle off" {
  var town = trio_at_seven()
  say(edit town, ["bob: tie ann", "ann: go p10"])
  travel_together(edit town, ["ann", "bob"], 1)
  say(edit town, ["bob: go g2"])
  _ = play(edit town, 3)
  expect squares(town) == "P10 G2 G2"
}

test "a trader who sets off for a meeting tows too" {
  var town = trio_at_seven(cy: dugout("P10"))
  plant_meeting(edit town, "ann", "cy", "P10", "08:00")
  say(edit town, ["bob: tie ann"])
  travel_together(edit town, ["ann", "bob"], 8)
  expect square_of(town, "ann") == "G2"
  travel_together(edit town, ["ann", "bob"], 4)
  expect views.look(town, "bob").starts_with("Day 1, 08:00. You're at P10, tied to ann.")
}

test "traders in a tow trade on the way" {
  var town = trio_at_seven(bob: dugout("G2", 3))
  say(edit town, ["bob: tie ann", "bob: sell 3 fish to ann at 5"])
  say(edit town, ["ann: buy 3 fish from bob at 5", "ann: go p10"])
  expect heard_by(play(edit town, 1), "ann").has("You buy 3 fish from bob for 15 cowries.")
  expect square_of(town, "ann") != "G2"
  travel_together(edit town, ["ann", "bob"], 3)
  expect squares(town) == "P10 P10 G2"
}

test "a customer isn't towed, and nor is a trader who is tied to one" {
  var town = trio_at_seven(), news = News {}
  town.fleet.launch("zoe", Hull { kind: :customer, square: at("G2") })
  rafts.make_fast(edit town, edit news, "zoe", "ann")
  say(edit town, ["bob: tie zoe", "ann: go p10"])
  expect heard_by(play(edit town, 1), "ann").has("zoe is no longer tied to you.")
  expect square_of(town, "zoe") == "G2" and square_of(town, "bob") == "G2"
}

test "a customer tows nobody" {
  var town = trio_at_seven()
  town.fleet.launch("zoe", Hull { kind: :customer, square: at("G2") })
  say(edit town, ["bob: tie zoe"])
  _ = paddling.set_course(edit town, "zoe", "p10")
  expect heard_by(play(edit town, 1), "bob").has("You're no longer tied to zoe.")
  expect square_of(town, "bob") == "G2"
}

test "a tow that's too slow to keep up is left behind, along with its own tow" {
  var town = trio_at_seven(bob: dugout("G2", 10))
  say(edit town, ["bob: tie ann", "cy: tie bob", "ann: go m2"])
  expect heard_by(play(edit town, 1), "bob").has("You're no longer tied to ann.")
  expect squares(town) == "J2 H2 H2" and rafts.mates(town, "bob") == ["cy"]
}

test "a tow that falls one square behind keeps its rope" {
  var town = trio_at_seven(ann: dugout("J2"), bob: dugout("K2"))
  say(edit town, ["bob: tie ann", "ann: go d2"])
  _ = play(edit town, 1)
  expect squares(town) == "G2 H2 G2"
  _ = play(edit town, 1)
  expect squares(town) == "D2 E2 G2" and rafts.mates(town, "ann") == ["bob"]
}

// Plays turns after each of which bob is still tied to ann, and returns the squares that she
// passes.
fn stay_tied(edit town: Town, turns: Int) -> List<Text> {
  var passed = List<Text>()
  for _ in 0..turns {
    _ = play(edit town, 1)
    expect town.helms.get("bob") == :tied("ann")
    expect town.fleet.hulls["bob"].touches(town.fleet.hulls["ann"])
    passed.push(square_of(town, "ann"))
  }

  passed
}

test "a faster tow that starts a square away finds a way to keep its rope" {
  var town = town_of([("ann", "J6", 8), ("bob", "K6", 4)])
  say(edit town, ["bob: tie ann"])
  expect reply(edit town, "ann", "go a5") == "You paddle for A5, 45 minutes away."
  expect stay_tied(edit town, 9)[..3] == ["J7", "J8", "I9"]
  expect square_of(town, "ann") == "A5" and square_of(town, "bob") == "A5"
}

test "an equal tow that starts a square away finds a way to keep its rope" {
  var town = new_town(["ann", "bob"])
  say(edit town, ["bob: go h2"])
  _ = play(edit town, 1)
  say(edit town, ["bob: tie ann", "ann: go p10"])
  _ = stay_tied(edit town, 4)
  expect square_of(town, "ann") == "P10" and square_of(town, "bob") == "P10"
}

test "a slower tow loses its rope, even from the same square" {
  var town = town_of([("ann", "C2", 0), ("bob", "C2", 4)])
  say(edit town, ["bob: tie ann", "ann: go p10"])
  _ = stay_tied(edit town, 1)
  expect heard_by(play(edit town, 1), "bob").has("You're no longer tied to ann.")
  expect square_of(town, "bob") == "G3"
}

test "a towed trader leaves in time for their own meeting, and takes their own tow along" {
  var town = trio_at_seven()
  town.fleet.launch("di", dugout("C2"))
  plant_meeting(edit town, "bob", "di", "C2", "07:20")
  say(edit town, ["bob: tie ann", "cy: tie bob", "ann: go p10"])
  travel_together(edit town, ["ann", "bob", "cy"], 1)
  expect heard_by(play(edit town, 1), "bob").has("You set off for your meeting at C2 at 07:20.")
  travel_together(edit town, ["bob", "cy"], 2)
  expect squares(town) == "P10 C2 C2" and rafts.mates(town, "bob") == ["cy"]
}

test "a tow that's going to the trader's own meeting takes them all the way" {
  var town = trio_at_seven()
  plant_meeting(edit town, "ann", "bob", "P10", "08:00")
  say(edit town, ["bob: tie ann"])
  travel_together(edit town, ["ann", "bob"], 12)
  expect views.look(town, "bob").starts_with("Day 1, 08:00. You're at P10, tied to ann.")
}

test "nobody is towed out of a meeting, and nor is the line behind them" {
  var town = trio_at_seven(cy: dugout("F2"))
  town.fleet.launch("di", dugout("G2"))
  plant_meeting(edit town, "bob", "di", "G2", "07:05")
  say(edit town, ["bob: tie ann", "cy: tie bob"])
  _ = play(edit town, 1)
  say(edit town, ["ann: go p10"])
  expect heard_by(play(edit town, 4), "bob").has("You're no longer tied to ann.")
  expect squares(town) == "P10 G2 F2" and rafts.mates(town, "bob") == ["cy"]
}

test "a tow carries on after the night" {
  var town = trio_at_seven()
  _ = play(edit town, 130)
  say(edit town, ["bob: tie ann", "ann: go p10"])
  travel_together(edit town, ["ann", "bob"], 5)
  expect town.day == 2 and squares(town) == "P10 P10 G2"
}

// ## Random tows

// Bob is tied to ann and cy to bob, each a square away, in any canoes with any loads. Ann is about
// to leave for somewhere, by `go` or for a meeting that leaves her no time to spare.
fn random_line(edit rng: Rng) -> Town {
  var town = town_of([]), square = any_water(edit rng)
  for name in ["ann", "bob", "cy"] {
    town.fleet.launch(name, any_trader(edit rng, square))
    square = one_of(edit rng, lake.water_beside(square))
  }

  say(edit town, ["bob: tie ann", "cy: tie bob"])
  (ann, goal) = (copy town.fleet.hulls["ann"], any_water(edit rng))
  is_at_rest = lake.terrain(ann.square) is :still and ann.square != goal
  if rng.below(2) == 0 and is_at_rest and lake.terrain(goal) is :still {
    town.fleet.launch("di", dugout(lake.label(goal)))
    plant_meeting(edit town, "ann", "di", lake.label(goal), clock.label(ann.turns_to(goal)))
  } else {
    say(edit town, ["ann: go {lake.label(goal)}"])
  }

  town
}

// Judges a tow by where the canoe in front was seen to go. `seen` is the town before that one's
// trip, and after each turn of it. Returns how many turns the tow went along for.
fn judge_tow(seen: [Town], name: Str, front: Str) -> Int {
  hull = seen[0].fleet.hulls[name]
  is_no_slower = hull.pace().strokes >= seen[0].fleet.hulls[front].pace().strokes
  trip = seen[1..].map(town => Int(town.fleet.hulls[front].square))
  for turn, ahead in trip {
    (from, after) = (seen[turn].fleet.hulls[name].square, seen[turn + 1])
    nearest = moves_toward(hull, from, ahead)[0]
    should_hold = is_no_slower and can_stay_alongside(hull, from, trip[turn..])
    if should_hold { expect seen[seen.size - 1].helms.get(name) == :tied(front) }

    if nearest == ahead or not should_hold { expect after.fleet.hulls[name].square == nearest }
    if not after.helms.has(name) { return turn + 1 }
  }

  trip.size
}

test "a tow that's no slower keeps its rope if any way of paddling would, all down the line" {
  set_time_limit(120s)
  for seed in 0..4000 {
    var rng = random.new(seed)
    var town = random_line(edit rng)
    var seen: List<Town> = [town]
    while seen.size == 1 or town.helms.has("ann") {
      var unheard = News {}
      paddling.advance(edit town, edit unheard)
      seen.push(town)
    }

    turns_in_tow = judge_tow(seen, "bob", "ann")
    _ = judge_tow(seen[..turns_in_tow + 1], "cy", "bob")
  }
}

// A raft of all sorts of canoes and loads, whose traders have meetings soon and courses to follow.
fn random_raft(edit rng: Rng) -> Town {
  center = any_water(edit rng)
  berths = lake.water_beside(center) + [center, center, center]
  var town = town_of([])
  for name in traders {
    berth = one_of(edit rng, berths)
    town.fleet.launch(name, any_trader(edit rng, berth))
  }

  for _ in 0..4 {
    (host, guest) = (one_of(edit rng, traders), one_of(edit rng, traders))
    (square, start) = (any_water(edit rng), 1 + rng.below(9))
    if lake.terrain(square) is :still
        and town.fleet.can_meet(host, guest, Appointment { square, start })
        and not town.meetings.any(meeting => meeting.is_between(host, guest)) {
      plant_meeting(edit town, host, guest, lake.label(square), clock.label(start))
    }
  }

  for name in traders {
    say(edit town, ["{name}: go {lake.label(any_water(edit rng))}"])
    for _ in 0..2 {
      say(edit town, ["{name}: tie {one_of(edit rng, traders)}"]) catch _ {}
    }
  }

  town
}

test "the rules hold through an hour in tow, whatever the canoes, the ropes and the meetings" {
  set_time_limit(120s)
  var kept_up = 0, lagging = 0, left_for_meetings = 0
  for seed in 0..1000 {
    var rng = random.new(seed)
    tally = play_at_random(random_raft(edit rng), seed, 12, random_command)
    kept_up += tally.tows_kept_up
    lagging += tally.tows_lagging
    left_for_meetings += tally.tows_left_for_meetings
  }

  expect kept_up > 1000 and lagging > 500 and left_for_meetings > 100
}
