import ./fleet { Sale }
import ./helpers { fleet_of }

test "a basket goes round a canoe that's too full for it" {
  fleet = fleet_of([
    ("ann", "C2", 1),
    ("bob", "D2", 9),
    ("cy", "E2", 0),
    ("di", "C3", 0),
    ("ed", "D3", 0),
    ("flo", "E3", 0),
  ])
  expect reach(fleet, "ann", :fish).chain_to("cy")?.join(" ") == "ann bob cy"
  expect reach(fleet, "ann", :produce).chain_to("cy")?.join(" ") == "ann di ed flo cy"
}

type Offset = Int where 0 <= it <= 2
data Berth { column: Offset, row: Offset, is_full: Bool }

test "a chain is found whenever there is one, and the fleet accepts it" (others: [Berth; 6]) {
  var traders: List<(Str, Str, goods.Baskets)> = [("seller", "C2", 1), ("buyer", "E3", 0)]
  var can_relay = [[false; 3]; 3]
  labels = [["C2", "D2", "E2"], ["C3", "D3", "E3"], ["C4", "D4", "E4"]]
  for i, berth in others {
    traders.push(
      ("abcdef"[i..i + 1], labels[berth.row][berth.column], if berth.is_full { 10 } else { 9 })
    )
    if not berth.is_full { can_relay[berth.row][berth.column] = true }
  }

  // Spread the basket over the grid, a step at a time.
  var holders: List<(Int, Int)> = [(0, 0)]
  for _ in 0..9 {
    for cell in 0..9 {
      (row, column) = (cell / 3, cell % 3)
      if can_relay[row][column] and is_beside(holders, row, column) { holders.push((row, column)) }
    }
  }

  var fleet = fleet_of(traders)
  found = reach(fleet, "seller", :fish).chain_to("buyer")
  expect (found is not none) == is_beside(holders, 1, 2)
  if found is some(chain) {
    fleet.pass_basket(Sale { seller: "seller", buyer: "buyer", good: :fish, price: 1 }, chain)
  }
}

fn is_beside(cells: [(Int, Int)], row: Int, column: Int) -> Bool {
  cells.any(cell => (cell.0 - row).abs() + (cell.1 - column).abs() <= 1)
}
