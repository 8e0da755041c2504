import random { Rng }
import ./helpers { any_trader, any_water, at, fleet_of }
import ./hulls { Hull }
import ./plain_measures { pace_of, pace_when_full }
import ./routes

fn plan(fleet: Fleet, earliest: Turn = 0, spare: Turn = 0) -> Text {
  found = find(fleet, "ann", "bob", earliest, spare) else return "none"
  "{lake.label(found.square)} {clock.label(found.start)}"
}

test "the lighter canoe does more of the paddling" {
  expect plan(fleet_of([("ann", "H6", 9), ("bob", "K6", 0)])) == "H6 06:05"
  expect plan(fleet_of([("ann", "H6", 0), ("bob", "K6", 9)])) == "K6 06:05"
}

test "equal canoes meet downstream of halfway" {
  eastward = fleet_of([("ann", "D2", 9), ("bob", "O2", 9)])
  westward = fleet_of([("ann", "D10", 9), ("bob", "O10", 9)])
  expect plan(eastward)[0] > 'J' and plan(westward)[0] < 'I'
}

test "a meeting can be put off, but has to be over by dusk" {
  fleet = fleet_of([("ann", "C2", 0), ("bob", "C2", 0)])
  expect plan(fleet, spare: 6) == "C2 06:30"
  expect plan(fleet, 138) == "C2 17:30"
  expect plan(fleet, each(139, 144)) == "none"
}

test "a meeting goes before an earlier promise only if there's time to get back" {
  var fleet = fleet_of([("ann", "C2", 0), ("bob", "C2", 0), ("cy", "C2", 0)])
  promised = each(6, 7)
  fleet.book(each("ann", "bob"), "cy", Appointment { square: at("C2"), start: promised })
  expect plan(fleet) == if promised == 7 { "C2 06:05" } else { "C2 07:00" }
}

test "canoes that are together in hyacinth or the current meet in the still water beside it" {
  (label, meeting) = each(("I4", "H4 06:05"), ("H3", "H2 06:05"))
  expect plan(fleet_of([("ann", label, 9), ("bob", label, 9)])) == meeting
}

test "a meeting that's put off is still where there's least paddling" {
  expect plan(fleet_of([("ann", "H6", 0), ("bob", "K6", 9)]), 72) == "K6 12:00"
}

// ## A slow model
//
// The claims share `can_meet` with the code, so they can't tell if it turns down a meeting that
// would do. This is written from README.md and NOTES.md, and shares only the chart of travel times.

// Follows the canoe's day in order: first with its present load, and then with a full one.
fn can_keep_all(hull: Hull, now: Int, plans: [Appointment]) -> Bool {
  var square = hull.square, time = now, pace = pace_of(hull)
  for plan in plans.sorted_by(plan => plan.start) {
    has_begun = plan.start <= now
    if not has_begun and time + routes.turns(pace, square, plan.square) > plan.start {
      return false
    }

    square = plan.square
    time = plan.start + 6
    pace = pace_when_full(hull)
  }

  true
}

fn plain_find(fleet: Fleet, earliest: Turn, spare: Turn) -> Appointment? {
  pair = [fleet.hulls["ann"], fleet.hulls["bob"]]
  for start in max(earliest, fleet.now + 1)..=138 {
    suitable = List.filled_by(198, square => Appointment { square, start }).filter(plan => {
      lake.symbol(plan.square) == '.' and pair.all(hull => {
        fleet.now + spare + routes.turns(pace_of(hull), hull.square, plan.square) <= start
          and can_keep_all(hull, fleet.now, hull.diary + [plan])
      })
    })

    best = suitable.min_by(
      plan => pair.sum(hull => routes.turns(pace_of(hull), hull.square, plan.square))
    )
    if best is not none { return best }
  }

  none
}

// Partway through a day on which ann and bob have each promised to meet others, often.
fn random_fleet(edit rng: Rng) -> Fleet {
  var fleet = Fleet()
  for name in ["ann", "bob", "cy", "di"] {
    square = any_water(edit rng)
    fleet.launch(name, any_trader(edit rng, square))
  }

  for _ in 0..rng.below(40) {
    (host, guest) = if rng.below(2) == 0 { ("ann", "cy") } else { ("bob", "di") }
    wanted = Appointment { square: any_water(edit rng), start: rng.below(139) }
    if fleet.can_meet(host, guest, wanted) { fleet.book(host, guest, wanted) }
  }

  for _ in 0..rng.below(100) {
    fleet.advance(Map.of_pairs(fleet.hulls.map((name, hull) => (name, hull.square))))
  }

  fleet
}

test "the meeting found is the one that a plain model picks, however busy the canoes are" {
  set_time_limit(120s)
  var rng = random.new(1), squeezed_in = 0, refused = 0
  for _ in 0..500 {
    fleet = random_fleet(edit rng)
    (earliest, spare) = (rng.below(2) * rng.below(145), rng.below(2) * 6)
    found = find(fleet, "ann", "bob", earliest, spare)
    expect found == plain_find(fleet, earliest, spare)

    if found is some(meeting) {
      if fleet.hulls["ann"].diary.any(later => later.start > meeting.start) { squeezed_in += 1 }
    } else {
      refused += 1
    }
  }

  expect squeezed_in > 50 and refused > 20
}
