// The town's geography, which never changes: its water, its current and its landings.

pub const width = 18
pub const height = 11
pub const square_count = width * height

// `.` is still water, `"` is water hyacinth, an arrow is the current and `#` is reeds. A letter is
// the landing whose name begins with it.
const drawing: [Str; height] = [
  `##....D....H....##`,
  `#A...............#`,
  `...>>>>>>>>>>>v...`,
  `...^....""....v...`,
  `"..^.S#."".##.v.L.`,
  `"".^.##....#K.v...`,
  `.Z.^.##."".##.v.""`,
  `...^....""."".v.."`,
  `...^<<<<<<<<<<<...`,
  `#...............G#`,
  `##....T..""".....#`,
]

// Squares are numbered row by row, from the north-west corner.
pub type Square = Int where 0 <= it < square_count

pub table Direction | across: Int | down: Int {
  north             | 0           | -1
  east              | 1           | 0
  south             | 0           | 1
  west              | -1          | 0
}

pub type Terrain = still | hyacinth | current(Direction) | reeds | landing

pub fn symbol(square: Square) -> u8 { drawing[square / width][square % width] }

pub fn terrain(square: Square) -> Terrain {
  match symbol(square) {
    '.' => :still
    '"' => :hyacinth
    '^' => :current(:north)
    '>' => :current(:east)
    'v' => :current(:south)
    '<' => :current(:west)
    '#' => :reeds
    else => :landing
  }
}

pub fn is_water(square: Square) -> Bool { terrain(square) is :still | :hyacinth | :current(_) }

pub type Landing =
  | acadja
  | gardens
  | kitchen
  | dossou
  | houngbo
  | lokossou
  | sossa
  | tossou
  | zinsou

pub fn Landing.square(self) -> Square {
  for square in 0..square_count {
    if terrain(square) is :landing and symbol(square).lower_ascii() == @name[0] { return square }
  }

  panic("every landing is in the drawing")
}

// ## Squares

fn square_at(column: Int, row: Int) -> Square? {
  if 0 <= column < width and 0 <= row < height { row * width + column } else { none }
}

// A square's name, such as "F4".
pub fn label(square: Square) -> Text { "{Char('A' + u8(square % width))}{square / width + 1}" }

pub fn parse_square(word: Str) -> Square? {
  letter = (try word.get(0)).lower_ascii()
  number = try word.bytes[1..].parse_digits(10)
  square_at(Int(letter) - 'a', number - 1)
}

pub fn neighbor(square: Square, direction: Direction) -> Square? {
  square_at(square % width + direction.across, square / width + direction.down)
}

pub fn water_beside(square: Square) -> List<Square> {
  Direction.all.filter_map(way => neighbor(square, way)).filter(side => is_water(side))
}

// How many squares apart two are, across plus down, whatever lies between them.
pub fn distance(a: Square, b: Square) -> Int {
  (a % width - b % width).abs() + (a / width - b / width).abs()
}

pub fn touches(a: Square, b: Square) -> Bool {
  // Hulls touch on one square or across a side, but not at a corner or round the edge of the map.
  claim result
    == (a == b or (a - b).abs() == width or ((a - b).abs() == 1 and a / width == b / width))

  distance(a, b) <= 1
}
