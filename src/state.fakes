// Joins a trader with the key "key", who is at the yard with these savings.
pub fn join_with_savings(edit state: State, name: Str, cowries: Size) {
  state.join(name, "key")
  state.town.fleet.haul_out(name)
  square = lake.parse_square("G2") else panic("that's a square")
  state.town.fleet.launch(name, Hull { kind: :trader, square, cowries })
}
