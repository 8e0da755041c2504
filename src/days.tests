// Plays whole days with traders who act at random, and audits each turn from the outside.
import random { Rng }
import ./actions
import ./appointments { Appointment }
import ./audit { Auditor, one_of, random_command, rich_command, traders }
import ./canoes { Model }
import ./helpers { add_customer, any_water, heard_by, play, say, town_of, trader }
import ./lake
import ./protocol
import ./rafts
import ./town { Meeting }

data Tally {
  trades: Int = 0,
  meeting_turns: Int = 0,  // Those on which a meeting was in progress.
  refits: Int = 0,
  tows_kept_up: Int = 0,
  tows_lagging: Int = 0,
  tows_left_for_meetings: Int = 0,
  calls_before_meetings: Int = 0,  // Turns on which a customer with a meeting answered a call.
}

fn Tally.count_tow(edit self, before: Town, after: Town, name: Str) {
  square = audit.towed_to(before, name) else return
  if audit.summons(before, name) is not none {
    @tows_left_for_meetings += 1
  } else if before.helms[name] is :tied(front) and after.fleet.hulls[front].square == square {
    @tows_kept_up += 1
  } else {
    @tows_lagging += 1
  }
}

fn play_at_random(
  take town: Town,
  seed: Int,
  turns: Int,
  make_up: fn(Town, edit Rng) -> Text,
) -> Tally {
  var rng = random.new(seed), auditor = Auditor {}, tally = Tally {}
  for _ in 0..turns {
    for _ in 0..rng.below(6) {
      (name, command) = (one_of(edit rng, traders), make_up(town, edit rng))
      :action(action) = protocol.parse(command) else panic("that's not an action")
      var draft = copy town, news = News {}
      _ = actions.perform(edit draft, edit news, name, action) catch _ { continue }
      due = auditor.audit_command(town, draft, name, command)
      expect news.misses.sorted() == due.misses.sorted() and news.refits == due.refits
      tally.refits += news.refits.size
      town = draft
    }

    before = copy town
    var news = News {}
    play_turn(edit town, edit news)
    due = auditor.audit_turn(before, town)
    expect news.trades == due.trades and news.misses.sorted() == due.misses.sorted()
    for name in traders {
      call = audit.summons(before, name).map(next => "You set off for your meeting {next.label()}.")
      expect heard_by(news, name).first_where(text => text.starts_with("You set off")) == call
      if town.day == before.day { tally.count_tow(before, town, name) }
    }

    tally.calls_before_meetings += town.customers.count((name, _) => {
      not town.fleet.hulls[name].diary.is_empty() and audit.caller_for(town, name) is not none
    })

    tally.trades += news.trades.size
    if town.meetings.any(meeting => meeting.has_begun(town.fleet.now)) { tally.meeting_turns += 1 }
  }

  tally
}

test "the rules hold through two days of random play" {
  set_time_limit(120s)
  town = town_of([
    ("ann", "C2", 9),
    ("bob", "D2", 3),
    ("cy", "D3", 7),
    ("di", "N6", 0),
    ("ed", "P10", 10),
  ])
  for seed in 0..100 {
    tally = play_at_random(town, seed, 290, random_command)
    expect tally.trades > 0 and tally.meeting_turns > 0
  }
}

test "the rules hold through two days in which rich traders keep changing canoes" {
  set_time_limit(120s)
  var town = town_of([])
  for i, name in traders {
    town.fleet.launch(name, trader(Model.all[i % 4], "C2", 3 + i, 20_000))
  }

  for seed in 0..50 {
    tally = play_at_random(town, seed, 290, rich_command)
    expect tally.trades > 0 and tally.meeting_turns > 0 and tally.refits > 0
  }
}

// A raft of all sorts of canoes and loads, whose traders have meetings soon and courses to follow.
fn random_raft(edit rng: Rng) -> Town {
  center = any_water(edit rng)
  berths = lake.water_beside(center) + [center, center, center]
  var town = town_of([])
  for name in traders {
    model = Model.all[rng.below(4)]
    fish = rng.below(model.full_load().max_kilos / 10 + 1)
    town.fleet.launch(name, trader(model, lake.label(berths[rng.below(berths.size)]), fish))
  }

  for _ in 0..4 {
    (host, guest) = (one_of(edit rng, traders), one_of(edit rng, traders))
    appointment = Appointment { square: any_water(edit rng), start: 1 + rng.below(9) }
    if lake.terrain(appointment.square) is :still
        and town.fleet.can_meet(host, guest, appointment)
        and not town.meetings.any(meeting => meeting.is_between(host, guest)) {
      town.meetings.push(Meeting { host, guest, appointment })
      say(edit town, ["{guest}: accept {host}"])
    }
  }

  for name in traders {
    say(edit town, ["{name}: go {lake.label(any_water(edit rng))}"])
    for _ in 0..2 {
      say(edit town, ["{name}: tie {one_of(edit rng, traders)}"]) catch _ {}
    }
  }

  town
}

test "the rules hold through an hour in tow, whatever the canoes, the ropes and the meetings" {
  set_time_limit(120s)
  var kept_up = 0, lagging = 0, left_for_meetings = 0
  for seed in 0..1000 {
    var rng = random.new(seed)
    tally = play_at_random(random_raft(edit rng), seed, 12, random_command)
    kept_up += tally.tows_kept_up
    lagging += tally.tows_lagging
    left_for_meetings += tally.tows_left_for_meetings
  }

  expect kept_up > 1000 and lagging > 500 and left_for_meetings > 100
}

// Ann is calling out fish, and bob has booked some of the customers for one time or another.
fn random_shop(edit rng: Rng) -> Town {
  var town = town_of([])
  for name in traders {
    town.fleet.launch(name, trader(:dugout, lake.label(any_water(edit rng)), 10))
  }

  say(edit town, ["ann: sell 10 fish at 13"])
  for name in ["xena", "yves", "zoe"] {
    add_customer(edit town, name, lake.label(any_water(edit rng)))
    say(edit town, ["bob: meet {name} after {clock.label(rng.below(30))}"]) catch _ {}
  }

  town
}

test "the rules hold through an hour of calls, whenever and wherever the customers' meetings are" {
  set_time_limit(120s)
  var calls_before_meetings = 0
  for seed in 0..300 {
    var rng = random.new(seed)
    tally = play_at_random(random_shop(edit rng), seed, 12, random_command)
    calls_before_meetings += tally.calls_before_meetings
  }

  expect calls_before_meetings > 300
}

// A straggling raft, many of whose canoes are full, with ann calling out fish somewhere in it. The
// customer zoe is in it too, and may be at its head.
fn blocked_raft(edit rng: Rng) -> Town {
  var names = traders + ["zoe"], town = town_of([]), square = any_water(edit rng), unheard = News {}
  rng.shuffle(edit names)
  for at, name in names {
    if name == "zoe" {
      add_customer(edit town, name, lake.label(square))
    } else {
      fish = if name == "ann" or rng.below(2) == 0 { 10 } else { 9 }
      town.fleet.launch(name, trader(:dugout, lake.label(square), fish))
    }

    if at > 0 {
      rafts.make_fast(edit town, edit unheard, name, names[at - 1])
    }

    sides = lake.water_beside(square)
    square = sides[rng.below(sides.size)]
  }

  add_customer(edit town, "yves", lake.label(any_water(edit rng)))
  say(edit town, ["ann: sell 10 fish at 13"])
  town
}

test "no customer is left unserved after answering a call for an hour, whatever the raft" {
  set_time_limit(120s)
  var served = 0
  for seed in 0..1000 {
    var rng = random.new(seed)
    var town = blocked_raft(edit rng), answering: List<Text> = ["yves", "zoe"]
    for _ in 0..12 {
      news = play(edit town, 1)
      answering.retain(name => audit.caller_for(town, name) is not none)
      served += news.trades.count(trade => trade.sale.buyer is "yves" | "zoe")
      if answering.is_empty() { break }
    }

    expect answering.is_empty()
  }

  expect served > 1000
}

test "the rules hold through an hour of calls from a raft with full canoes" {
  set_time_limit(120s)
  for seed in 0..300 {
    var rng = random.new(seed)
    _ = play_at_random(blocked_raft(edit rng), seed, 12, random_command)
  }
}
