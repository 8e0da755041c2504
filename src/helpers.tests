import ./lake { Square }

pub fn at(label: Str) -> Square { lake.parse_square(label) else panic("that's not a square") }
