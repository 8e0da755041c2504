// Plays whole days with traders who act at random, and audits each turn from the outside.
import ./canoes { Model }
import ./helpers { town_of, trader }
import ./random_play { play_at_random, random_command, rich_command, traders }

test "the rules hold through two days of random play" {
  set_time_limit(120s)
  town = town_of([
    ("ann", "C2", 9),
    ("bob", "D2", 3),
    ("cy", "D3", 7),
    ("di", "N6", 0),
    ("ed", "P10", 10),
  ])
  for seed in 0..100 {
    tally = play_at_random(town, seed, 290, random_command)
    expect tally.trades > 0 and tally.meeting_turns > 0
  }
}

test "the rules hold through two days in which rich traders keep changing canoes" {
  set_time_limit(120s)
  var town = town_of([])
  for i, name in traders {
    town.fleet.launch(name, trader(Model.all[i % 4], "C2", 3 + i, 20_000))
  }

  for seed in 0..50 {
    tally = play_at_random(town, seed, 290, rich_command)
    expect tally.trades > 0 and tally.meeting_turns > 0 and tally.refits > 0
  }
}
