import ./appointments
import ./helpers { square_of }

fn State.play_without_anyone(edit self, turns: Int) {
  for _ in 0..turns { @play_turn(Set()) }
}

test "an absent trader's canoe is hauled out after an hour, and comes back as it was" {
  var state = State {}
  state.join("ann", "key")
  _ = state.perform("ann", :go("acadja"))
  state.play_without_anyone(11)
  canoe = state.town.fleet.hulls["ann"]

  state.play_without_anyone(1)
  expect not state.town.fleet.hulls.has("ann")

  state.resume("ann")
  expect state.town.fleet.hulls["ann"] == canoe and square_of(state.town, "ann") == "C2"
}

test "a full lake takes nobody else until someone leaves" {
  var state = State {}
  state.join("ann", "key")
  state.play_without_anyone(12)
  for i in 0..max_traders_afloat {
    state.join("{Char('a' + u8(i / 10))}{Char('a' + u8(i % 10))}", "key")
  }

  expect state.resume("ann") fails Refusal { .. }
  expect state.join("bob", "key") fails Refusal { .. }
  state.resume("aa")

  state.play_without_anyone(12)
  state.resume("ann")
}

test "the store refuses a change that gives away a name" {
  var before = State {}
  before.join("ann", "key")

  var after = copy before, tx = saved_state.fake_tx("", Moment.epoch())
  after.accounts.put("ann", Account { key_hash: sha256.sha256("thief") })
  saved_state.run_rules(before, after, edit tx)
  expect tx.broken_rule is not none
}

test "everyone is sent the report at dusk, and it has the bargains that an absentee left" {
  var state = State {}
  state.join("ann", "key")
  _ = state.perform("ann", :offer(protocol.Order {
    side: :buy,
    baskets: 2,
    good: :fish,
    audience: :partner("acadja", 9),
  }))

  state.play_without_anyone(144)

  heard = state.noticeboard.read_from(0, "bob")
  expect heard.contains("* 18:00 Dusk falls.\nReport for day 1:")
  expect heard.contains("  07:00 ann never got to buy 2 fish from acadja at 9.\n")
}

test "an absent trader's canoe stays until it has kept its appointments" {
  var state = State {}
  for name in ["ann", "bob"] { state.join(name, "key") }
  _ = state.perform("ann", :meet("bob", 40))
  _ = state.perform("bob", :accept("ann"))
  state.play_without_anyone(45)
  expect state.town.traders() == ["ann", "bob"]

  state.play_without_anyone(1)
  expect state.town.traders().is_empty()
}

test "the store refuses a change that leaves a proposal out of reach" {
  var before = State {}
  for name in ["ann", "bob"] { before.join(name, "key") }
  _ = before.perform("ann", :meet("bob", 0))

  var after = copy before, tx = saved_state.fake_tx("", Moment.epoch())
  after.town.meetings[0].appointment = appointments.Appointment {
    square: helpers.at("P10"),
    start: 1,
  }

  saved_state.run_rules(before, after, edit tx)
  expect tx.broken_rule is not none
}

fn State.answer(edit self, name: Str, line: Str) -> Text {
  var draft = copy self
  reply = match protocol.parse(line) {
    :view(view) => draft.show(name, view)
    :action(action) => draft.perform(name, action)
    :quit => ""
  } catch refusal {
    return "! {refusal.reason}"
  }

  self = draft
  reply
}

// All that cy is sent while prying, after ann has typed `secrets`.
fn seen_by_outsider(secrets: [Text]) -> List<Text> {
  var state = State {}, seen = List<Text>()
  for name in ["ann", "bob", "cy"] { state.join(name, "key") }
  for secret in secrets { expect state.answer("ann", secret).starts_with("You offer") }

  probes = [
    "help",
    "look",
    "map",
    "offers",
    "offers fish",
    "report",
    "buy 1 fish from ann",
    "sell 1 fish to ann",
    "buy 1 fish from ann at 50",
    "sell 1 fish to ann at 1",
    "buy 1 fish at 50",
    "sell 1 fish at 1",
    "withdraw",
    "meet ann",
  ]
  for probe in probes {
    seen.push(state.answer("cy", probe))
    state.play_turn(Set.of(state.town.traders()))
  }

  seen + [state.noticeboard.read_from(0, "cy")]
}

test "an outsider can't tell that one trader has an offer open to another" {
  secret: Text = each("sell 1 fish to bob at 7", "buy 1 fish from bob at 7")
  expect seen_by_outsider([secret]) == seen_by_outsider([])
}
