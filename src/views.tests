import ./helpers { town_of }

test "look shows the load and what's alongside" {
  expect look(town_of([("ann", "C2", 4), ("bob", "C3", 0), ("cy", "D3", 0)]), "ann") == """
    Day 1, 06:00. You're at C2, resting.
    You have 20 cowries, and carry 4 fish (40 of 100 kg, laden).
    Alongside: acadja, bob.
    """
}

test "the map marks the player, a lone canoe and a crowd" {
  town = town_of([("ann", "C2", 0), ("bob", "D2", 0), ("cy", "E2", 0), ("di", "E2", 0)])
  expect map(town, "ann").lines()[2] == " 2  # A @ b + . . . . . . . . . . . . #    @ you"
}
