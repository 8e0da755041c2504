import ./helpers { at }

expect drawing.all(row => row.size == width)
expect label(0) == "A1" and label(square_count - 1) == "R11"
expect Landing.kitchen.square() == at("M6")

expect parse_square(each("", "f", "f0", "f12", "s1", "4f", "f-4", "é4", "a99999999999999999999"))
  is none

test "a square's label reads back" (square: Square) { expect parse_square(label(square)) == square }

test "each landing has its own square, with still water beside it" {
  expect Set.of(Landing.all.map(landing => landing.square())).size == Landing.all.size
  square = each(Landing.all).square()
  expect Direction.all.any(way => neighbor(square, way) is some(next) and terrain(next) is :still)
}

test "the current is a loop, so it never runs a canoe aground" {
  for square in 0..square_count {
    :current(way) = terrain(square) else continue
    expect neighbor(square, way) is some(next) and terrain(next) is :current(_)
  }
}
