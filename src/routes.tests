import ./helpers { at, water }

test "a load slows a canoe in still water" {
  expect Pace.all.map(pace => turns(pace, at("C10"), at("A8"))) == [1, 2, 2, 4]
  expect Pace.all.map(pace => turns(pace, at("H6"), at("K6"))) == [1, 1, 2, 3]
}

test "the current helps one way and hinders the other" {
  expect turns(:slow, at("E3"), at("K3")) == 2
  expect turns(:slow, at("K3"), at("E3")) == 6
}

test "hyacinth slows a canoe, and reeds stop it" {
  expect turns(:brisk, at("H4"), at("J4")) == 1 and turns(:steady, at("H5"), at("J5")) == 2
  expect turns(:brisk, at("H6"), at("G6")) == no_route
}

test "paddling reaches any water from any other in the charted time" {
  pace = each(Pace.all)
  for from in water {
    for to in water {
      expect (turns(pace, from, to) == 0) == (from == to)
      next = toward(pace, from, to)
      expect lake.is_water(next) and lake.distance(from, next) <= pace.strokes
      expect from == to or turns(pace, next, to) == turns(pace, from, to) - 1
    }
  }
}

test "the chart's one-turn crossings are just those that a turn's strokes allow" {
  pace = each(Pace.all)
  for from in 0..square_count {
    if not lake.is_water(from) { continue }
    nearby = within_strokes(from, pace.strokes)
    for to in 0..square_count { expect (turns(pace, from, to) <= 1) == nearby.has(to) }
  }
}

test "a lighter canoe is never slower, and a detour is never quicker" {
  pace = each(Pace.all)
  for from in 0..square_count {
    for to in 0..square_count {
      expect turns(:swift, from, to) <= turns(:brisk, from, to)
      expect turns(:brisk, from, to) <= turns(:steady, from, to) <= turns(:slow, from, to)
      for via in 0..square_count {
        expect turns(pace, from, to) <= turns(pace, from, via) + turns(pace, via, to)
      }
    }
  }
}
