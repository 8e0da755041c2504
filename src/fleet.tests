import ./helpers { at, fleet_of }
import ./routes

fn fish(seller: Str, buyer: Str, price: Price = 7) -> Sale {
  Sale { seller, buyer, good: :fish, price }
}

test "a basket crosses a middle canoe, which keeps nothing" {
  var fleet = fleet_of([("ann", "C2", 2), ("bob", "D2", 9), ("cy", "E2", 0)])
  fleet.pass_basket(fish("ann", "cy"), ["ann", "bob", "cy"])
  expect fleet.hulls.map((_, hull) => (hull.cargo.fish, hull.cowries))
    == [(1, 27), (9, 20), (1, 13)]
}

test "a basket can't cross a gap, a corner, a full canoe or one that isn't there" {
  var fleet = fleet_of([("ann", "C2", 2), ("full", "D2", 10), ("corner", "D3", 0), ("cy", "E2", 0)])
  route = each("ann cy", "ann corner cy", "ann full cy", "ann ghost cy", "full cy", "ann", "")
  expect fleet.pass_basket(fish("ann", "cy"), route.words().map(name => Text(name))) fails :no_chain
}

test "a sale needs stock, cowries and room" {
  var fleet = fleet_of([("ann", "C2", 2), ("bob", "C2", 9), ("cy", "C2", 0)])
  expect fleet.pass_basket(fish("cy", "ann"), ["cy", "ann"]) fails :no_stock
  expect fleet.pass_basket(fish("ann", "bob", 21), ["ann", "bob"]) fails :no_cowries
  fleet.pass_basket(fish("ann", "bob"), ["ann", "bob"])
  expect fleet.pass_basket(fish("ann", "bob"), ["ann", "bob"]) fails :no_room
  fleet.pass_basket(fish("ann", "cy", 20), ["ann", "cy"])
}

fn appointment(label: Str, start: Turn) -> Appointment { Appointment { square: at(label), start } }

test "a meeting has to be within reach of both canoes, as they're loaded" {
  fleet = fleet_of([("light", "C2", 0), ("heavy", "C2", 8), ("bob", "F2", 0)])
  expect fleet.can_meet("light", "bob", appointment("F2", 1))
  expect not fleet.can_meet("heavy", "bob", appointment("F2", 2))
  expect not fleet.can_meet("bob", "heavy", appointment("F2", 2))
  expect fleet.can_meet("heavy", "bob", appointment("F2", 3))
}

test "a meeting has to leave time to carry a full load from the one before, and to the next" {
  var fleet = fleet_of([("ann", "C2", 0), ("bob", "F2", 0), ("cy", "C2", 0)])
  fleet.book("ann", "bob", appointment("F2", 20))
  start = each(1..40)
  expect fleet.can_meet("ann", "cy", appointment("C2", start)) == (start <= 11 or start >= 29)
}

test "a basket is refused if its weight would make the buyer late" {
  var fleet = fleet_of([("ann", "C2", 3), ("bob", "F2", 0), ("cy", "C2", 1)])
  fleet.book("ann", "bob", appointment("F2", 1))
  expect fleet.pass_basket(fish("cy", "ann"), ["cy", "ann"]) fails :no_time

  fleet.release("ann", appointment("F2", 1))
  fleet.pass_basket(fish("cy", "ann"), ["cy", "ann"])
}

test "a canoe that would rather stay is taken to its appointment, and kept there to the end" {
  var fleet = fleet_of([("ann", "C2", 8), ("bob", "F2", 0)]), track = List<Text>()
  fleet.book("ann", "bob", appointment("F2", 4))
  for _ in 0..11 {
    wishes =
      fleet.hulls.map((name, hull) => (name, routes.toward(hull.pace(), hull.square, at("C2"))))
    fleet.advance(Map.of_pairs(wishes))
    track.push(lake.label(fleet.hulls["ann"].square))
  }

  expect track.join(" ") == "C2 D2 E2 F2 F2 F2 F2 F2 F2 F2 E2"
}
