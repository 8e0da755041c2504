import ./helpers { at, fleet_of }

fn plan(fleet: Fleet, earliest: Turn = 0, spare: Turn = 0) -> Text {
  found = find(fleet, "ann", "bob", earliest, spare) else return "none"
  "{lake.label(found.square)} {clock.label(found.start)}"
}

test "the lighter canoe does more of the paddling" {
  expect plan(fleet_of([("ann", "H6", 9), ("bob", "K6", 0)])) == "H6 06:05"
  expect plan(fleet_of([("ann", "H6", 0), ("bob", "K6", 9)])) == "K6 06:05"
}

test "equal canoes meet downstream of halfway" {
  eastward = fleet_of([("ann", "D2", 9), ("bob", "O2", 9)])
  westward = fleet_of([("ann", "D10", 9), ("bob", "O10", 9)])
  expect plan(eastward)[0] > 'J' and plan(westward)[0] < 'I'
}

test "a meeting can be put off, but has to be over by dusk" {
  fleet = fleet_of([("ann", "C2", 0), ("bob", "C2", 0)])
  expect plan(fleet, spare: 6) == "C2 06:30"
  expect plan(fleet, 138) == "C2 17:30"
  expect plan(fleet, each(139, 144)) == "none"
}

test "a meeting goes before an earlier promise only if there's time to get back" {
  var fleet = fleet_of([("ann", "C2", 0), ("bob", "C2", 0), ("cy", "C2", 0)])
  promised = each(6, 7)
  fleet.book(each("ann", "bob"), "cy", Appointment { square: at("C2"), start: promised })
  expect plan(fleet) == if promised == 7 { "C2 06:05" } else { "C2 07:00" }
}

test "canoes that are together in hyacinth or the current meet in the still water beside it" {
  (label, meeting) = each(("I4", "H4 06:05"), ("H3", "H2 06:05"))
  expect plan(fleet_of([("ann", label, 9), ("bob", label, 9)])) == meeting
}

test "a meeting that's put off is still where there's least paddling" {
  expect plan(fleet_of([("ann", "H6", 0), ("bob", "K6", 9)]), 72) == "K6 12:00"
}
