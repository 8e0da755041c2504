import ./helpers { play, reply, square_of, town_with_ann, trader }
import ./views

test "look gives a canoe's limit, load and strokes on both sides of each weight in the table" {
  (model, kilos, load, strokes) = each(
    (Model.dugout, 30, "100 kg, light", 6),
    (Model.dugout, 35, "100 kg, laden", 4),
    (Model.dugout, 70, "100 kg, laden", 4),
    (Model.dugout, 75, "100 kg, heavy", 3),
    (Model.skiff, 30, "60 kg, light", 8),
    (Model.skiff, 35, "60 kg, laden", 6),
    (Model.barge, 150, "300 kg, light", 4),
    (Model.barge, 155, "300 kg, heavy", 3),
    (Model.pirogue, 60, "160 kg, light", 8),
    (Model.pirogue, 65, "160 kg, laden", 6),
    (Model.pirogue, 120, "160 kg, laden", 6),
    (Model.pirogue, 125, "160 kg, heavy", 4),
  )
  var canoe = trader(model, "G2")
  canoe.cargo.meals = kilos / 5
  expect views.look(town_with_ann(canoe), "ann").lines()[1..3] == [
    "You have 2000 cowries, and carry {kilos / 5} meals ({kilos} of {load}).",
    "Your canoe is a {model.name}, with {strokes} strokes a turn.",
  ]
}

test "each canoe crosses the lake in the minutes that it's told, whether empty or full" {
  (model, fish, minutes) = each(
    (Model.dugout, 0, 20),
    (Model.skiff, 0, 15),
    (Model.barge, 0, 30),
    (Model.pirogue, 0, 15),
    (Model.dugout, 10, 40),
    (Model.skiff, 6, 20),
    (Model.barge, 30, 40),
    (Model.pirogue, 16, 30),
  )
  var town = town_with_ann(trader(model, "G2", fish))
  expect reply(edit town, "ann", "go p10") == "You paddle for P10, {minutes} minutes away."
  _ = play(edit town, minutes / 5 - 1)
  expect square_of(town, "ann") != "P10"
  _ = play(edit town, 1)
  expect square_of(town, "ann") == "P10"
}
