import ./helpers { town_of, town_with_ann, trader }

test "look shows the load and what's alongside" {
  expect look(town_of([("ann", "C2", 4), ("bob", "C3", 0), ("cy", "D3", 0)]), "ann") == """
    Day 1, 06:00. You're at C2, resting.
    You have 20 cowries, and carry 4 fish (40 of 100 kg, laden).
    Your canoe is a dugout, with 4 strokes a turn.
    Alongside: acadja, bob.
    """
}

test "the map marks the player, a lone canoe and a crowd" {
  town = town_of([("ann", "C2", 0), ("bob", "D2", 0), ("cy", "E2", 0), ("di", "E2", 0)])
  expect map(town, "ann").lines()[2] == " 2  # A @ b + . . . . . . . . . . . . #    @ you"
}

test "a private offer is shown only to its partner" {
  var town = town_of([("ann", "C2", 1), ("bob", "I2", 0), ("cy", "I2", 0)])
  helpers.say(edit town, ["ann: sell 1 fish to bob at 99"])
  expect open_offers(town, "bob", :fish).lines()[1].words().list().join(" ")
    == "ann will sell 1 fish to bob at 99 trader at C2 10 min away"
  expect not open_offers(town, "cy", none).contains("ann")
}

test "the yard's list marks the player's canoe, and says what each other one would cost" {
  expect price_list(town_with_ann(trader(:skiff, each("G2", "P10"))), "ann") == """
    The yard is at dossou (G1). It takes your old canoe for half its price: `refit CANOE`.
      Canoe    Price  For you       Buys a turn  Strokes a turn
      dugout   0      get 150 back  3 baskets    6 up to 30 kg, 4 up to 70 kg, 3 up to 100 kg
      skiff    300    yours         3 baskets    8 up to 30 kg, 6 up to 60 kg
      barge    500    pay 350       6 baskets    4 up to 150 kg, 3 up to 300 kg
      pirogue  1500   pay 1350      3 baskets    8 up to 60 kg, 6 up to 120 kg, 4 up to 160 kg
    """
}

expect help().contains(each("the yard at dossou", "\n  canoes ", "\n  refit CANOE "))

expect help().lines().any(line => {
  line.starts_with("  tie NAME ")
    and line.ends_with(" tie up to a canoe, to drift with it or be towed")
})
