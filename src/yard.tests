import random { Rng }
import ./appointments { Appointment }
import ./audit { audit_town }
import ./audit_refits { refit_refusal }
import ./clock
import ./helpers {
  any_trader, at, heard_by, one_of, plant_meeting, plant_proposal, play, reply, say, square_of,
  town_with_ann, trader,
}
import ./hulls { Hull }
import ./lake
import ./random_play { traders }
import ./views

// The reply to ann's refit, or why it's refused, in which case nothing may change.
fn Town.ask_for(edit self, canoe: Str) -> Text {
  before = copy self
  reply(edit self, "ann", "refit {canoe}") catch refusal {
    expect self == before
    refusal.reason
  }
}

fn Town.purse(self) -> Int { @fleet.hulls["ann"].cowries }

test "a refit costs the new canoe's price, less half the old one's" {
  var town = town_with_ann(trader(:dugout, "G2", cowries: 1000))
  dossou = town.fleet.hulls["dossou"]
  expect town.ask_for("skiff") == "You take a skiff, and pay 300 cowries."
  expect town.ask_for("barge") == "You take a barge, and pay 350 cowries."
  expect town.purse() == 350
  expect town.ask_for("dugout") == "You take a dugout, and get 250 cowries back."
  expect town.purse() == 600 and town.fleet.hulls["dossou"] == dossou

  expect town.ask_for("dugout") == "You have a dugout already."
  expect town.ask_for("raft")
    == "There's no such canoe. The canoes are dugout, skiff, barge and pirogue."
  expect town.ask_for("pirogue") == "You're short of cowries for a pirogue, by 900."
}

test "everyone hears of a refit" {
  var town = town_with_ann(trader(:dugout, "G2")), news = News {}
  _ = refit(edit town, edit news, "ann", :skiff)
  expect heard_by(news, each("ann", "bob")) == ["ann launches a skiff."]
}

test "a refit works on each side of dossou, with just enough cowries" {
  side = each("F1", "G2", "H1")
  var town = town_with_ann(trader(:dugout, side, cowries: 300))
  expect town.ask_for("skiff").starts_with("You take")
  expect town.purse() == 0

  town = town_with_ann(trader(:dugout, side, cowries: 299))
  expect town.ask_for("skiff") == "You're short of cowries for a skiff, by 1."
}

test "it's not enough to be tied to a canoe that's at the yard" {
  var town = town_with_ann(trader(:dugout, "H2", cowries: each(299, 300)), [("bob", "G2", 0)])
  if each(false, true) { say(edit town, ["ann: tie bob"]) }
  expect town.ask_for("skiff") == "Your canoe isn't touching dossou, where the yard is."
}

test "the cargo has to fit in the new canoe" {
  var canoe = trader(:dugout, "G2", 6)
  canoe.cargo.meals = 1
  var town = town_with_ann(canoe)
  expect town.ask_for("skiff") == "Your cargo wouldn't fit in a skiff, by 5 kg."

  town = town_with_ann(trader(:barge, "G2", 30, 1730))
  expect town.ask_for("pirogue") == "Your cargo wouldn't fit in a pirogue, by 140 kg."
}

test "a full skiff hands on no basket, but the barge that replaces it does" {
  var town = town_with_ann(trader(:dugout, "G2", 6), [("bob", "H2", 1)])
  say(edit town, ["ann: refit skiff", "bob: sell 1 fish to dossou"])
  expect views.look(town, "ann")
    .contains("(60 of 60 kg, laden).\nYour canoe is a skiff, with 6 strokes a turn.")
  expect play(edit town, 1).trades.is_empty()

  say(edit town, ["ann: refit barge"])
  expect heard_by(play(edit town, 1), "bob")
    .any(text => text.starts_with("You sell 1 fish to dossou") and text.ends_with("by way of ann."))
}

test "a refit keeps the trader's course or rope, offers and meetings" {
  var town = town_with_ann(trader(:dugout, "G2", 3), [("bob", "G2", 0), ("cy", "H2", 0)])
  say(edit town, ["ann: {each("go p10", "tie bob")}", "cy: tie ann", "ann: sell 3 fish at 99"])
  say(edit town, ["ann: meet bob", "bob: accept ann", "ann: meet cy after 12:00"])
  before = copy town
  say(edit town, ["ann: refit barge"])
  expect town == Town { ..before, fleet: town.fleet }
  expect town.fleet.hulls["ann"]
    == Hull { ..before.fleet.hulls["ann"], model: :barge, cowries: 1500 }
}

test "there's no refit in the turn after dusk" {
  var town = town_with_ann(trader(:dugout, "G2"))
  _ = play(edit town, clock.dusk)
  expect town.ask_for("skiff") == "The market has closed. Dawn is a moment away."
}

// ## Meetings

// It's 07:00. Ann is at the yard in this canoe, and bob and cy are across the lake.
fn yard_at_seven(model: Model) -> Town {
  var town = town_with_ann(trader(model, "G2"), [("bob", "P10", 0), ("cy", "P10", 0)])
  _ = play(edit town, 12)
  town
}

test "a canoe that's too slow for an agreed meeting is refused" {
  var town = yard_at_seven(:dugout)
  plant_meeting(edit town, "ann", "bob", "P10", "07:25")
  expect town.ask_for("barge") == "In a barge, you'd be late for your meeting with bob."
  expect town.ask_for("skiff").starts_with("You take")
}

test "a canoe that's only just fast enough gets there on time" {
  var town = yard_at_seven(:dugout)
  plant_meeting(edit town, "ann", "bob", "P10", "07:30")
  say(edit town, ["ann: refit barge"])
  _ = play(edit town, 6)
  expect square_of(town, "ann") == "P10"
}

test "a proposal that the new canoe couldn't keep lapses at once" {
  var town = yard_at_seven(:dugout), news = News {}
  plant_proposal(edit town, "ann", "bob", "P10", "07:25")
  _ = refit(edit town, edit news, "ann", :barge)
  expect news.misses == ["ann's proposal to meet bob lapsed."] and town.meetings.is_empty()
}

test "travel between two meetings is planned for the new canoe's full load" {
  (time, fast_enough) = each(("08:50", ""), ("09:00", "pirogue"), ("09:10", "dugout barge pirogue"))
  canoe = each("dugout", "barge", "pirogue")
  var town = yard_at_seven(:skiff)
  plant_meeting(edit town, "ann", "bob", "G2", "08:00")
  plant_meeting(edit town, "ann", "cy", "P10", time)
  if fast_enough.contains(canoe) {
    expect town.ask_for(canoe).starts_with("You take")
  } else {
    expect town.ask_for(canoe) == "In a {canoe}, you'd be late for your meeting with cy."
  }
}

// Ann is near the yard with any canoe, load and purse, and a crowded morning that may have begun.
fn random_morning(edit rng: Rng) -> Town {
  (berth, cowries) = (one_of(edit rng, ["F1", "G2", "H1", "H2"]), rng.below(2500))
  canoe = any_trader(edit rng, at(berth), cowries)
  var town = town_with_ann(canoe)
  for guest in traders[1..] {
    square = if rng.below(4) == 0 { canoe.square } else { rng.below(lake.square_count) }
    if not lake.is_water(square) { continue }

    town.fleet.launch(guest, Hull { kind: :trader, square })
    var start = rng.below(2) * rng.below(40)
    while not town.fleet.can_meet("ann", guest, Appointment { square, start }) { start += 1 }
    plant_proposal(edit town, "ann", guest, lake.label(square), clock.label(start))
    if rng.below(4) > 0 { say(edit town, ["{guest}: accept ann"]) }
  }

  _ = play(edit town, rng.below(2))
  town
}

test "a refit is refused just when the audit says, and for the first reason" {
  set_time_limit(120s)
  var rng = random.new(1), made = 0, too_slow = 0
  for _ in 0..3000 {
    var town = random_morning(edit rng)
    model = Model.all[rng.below(4)]
    refusal = refit_refusal(town, "ann", model)
    answer = town.ask_for(model.name)
    if refusal is some(ending) {
      expect answer.ends_with(ending)
      if answer.contains("late") { too_slow += 1 }
    } else {
      expect answer.starts_with("You take")
      made += 1
    }

    audit_town(town)
  }

  expect made > 300 and too_slow > 100
}
