import ./helpers { fleet_of }

fn fish(seller: Str, buyer: Str, price: Price = 7) -> Sale {
  Sale { seller, buyer, good: :fish, price }
}

test "a basket crosses a middle canoe, which keeps nothing" {
  var fleet = fleet_of([("ann", "C2", 2), ("bob", "D2", 9), ("cy", "E2", 0)])
  fleet.pass_basket(fish("ann", "cy"), ["ann", "bob", "cy"])
  expect fleet.hulls.map((_, hull) => (hull.cargo.fish, hull.cowries))
    == [(1, 27), (9, 20), (1, 13)]
}

test "a basket can't cross a gap, a corner, a full canoe or one that isn't there" {
  var fleet = fleet_of([("ann", "C2", 2), ("full", "D2", 10), ("corner", "D3", 0), ("cy", "E2", 0)])
  route = each("ann cy", "ann corner cy", "ann full cy", "ann ghost cy", "full cy", "ann", "")
  expect fleet.pass_basket(fish("ann", "cy"), route.words().map(name => Text(name))) fails :no_chain
}

test "a sale needs stock, cowries and room" {
  var fleet = fleet_of([("ann", "C2", 2), ("bob", "C2", 9), ("cy", "C2", 0)])
  expect fleet.pass_basket(fish("cy", "ann"), ["cy", "ann"]) fails :no_stock
  expect fleet.pass_basket(fish("ann", "bob", 21), ["ann", "bob"]) fails :no_cowries
  fleet.pass_basket(fish("ann", "bob"), ["ann", "bob"])
  expect fleet.pass_basket(fish("ann", "bob"), ["ann", "bob"]) fails :no_room
  fleet.pass_basket(fish("ann", "cy", 20), ["ann", "cy"])
}
