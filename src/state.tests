import random { Rng }
import ./appointments
import ./audit { Auditor }
import ./helpers { one_of, square_of }
import ./random_play { random_command, rich_command, traders }

fn State.play_without_anyone(edit self, turns: Int) {
  for _ in 0..turns { @play_turn(Set()) }
}

test "an absent trader's canoe is hauled out after an hour, and comes back as it was" {
  var state = State {}
  state.join("ann", "key")
  _ = state.perform("ann", :go("acadja"))
  state.play_without_anyone(11)
  canoe = state.town.fleet.hulls["ann"]

  state.play_without_anyone(1)
  expect not state.town.fleet.hulls.has("ann")

  state.resume("ann")
  expect state.town.fleet.hulls["ann"] == canoe and square_of(state.town, "ann") == "C2"
}

// A new trader counts as connected only once the join is on disk, and a turn may come first.
test "a turn that passes while a trader is joining doesn't shorten their hour of grace" {
  var state = State {}
  state.join("ann", "key")
  state.play_without_anyone(1)
  state.play_turn(Set.of(state.town.traders()))
  state.play_without_anyone(11)
  expect state.town.is_trader("ann")
}

test "a full lake takes nobody else until someone leaves" {
  var state = State {}
  state.join("ann", "key")
  state.play_without_anyone(12)
  for i in 0..max_traders_afloat {
    state.join("{Char('a' + u8(i / 10))}{Char('a' + u8(i % 10))}", "key")
  }

  expect state.resume("ann") fails Refusal { .. }
  expect state.join("bob", "key") fails Refusal { .. }
  state.resume("aa")

  state.play_without_anyone(12)
  state.resume("ann")
}

test "the store refuses a change that gives away a name" {
  var before = State {}
  before.join("ann", "key")

  var after = copy before, tx = saved_state.fake_tx("", Moment.epoch())
  after.accounts.put("ann", Account { key_hash: sha256.sha256("thief") })
  saved_state.run_rules(before, after, edit tx)
  expect tx.broken_rule is not none
}

test "everyone is sent the report at dusk, and it has the bargains that an absentee left" {
  var state = State {}
  state.join("ann", "key")
  _ = state.perform("ann", :offer(protocol.Order {
    side: :buy,
    baskets: 2,
    good: :fish,
    audience: :partner("acadja", 9),
  }))

  state.play_without_anyone(144)

  heard = state.noticeboard.read_from(0, "bob")
  expect heard.contains("* 18:00 Dusk falls.\nReport for day 1:")
  expect heard.contains("  07:00 ann never got to buy 2 fish from acadja at 9.\n")
}

test "an absent trader's canoe stays until it has kept its appointments" {
  var state = State {}
  for name in ["ann", "bob"] { state.join(name, "key") }
  _ = state.perform("ann", :meet("bob", 40))
  _ = state.perform("bob", :accept("ann"))
  state.play_without_anyone(45)
  expect state.town.traders() == ["ann", "bob"]

  state.play_without_anyone(1)
  expect state.town.traders().is_empty()
}

test "the store refuses a change that leaves a proposal out of reach" {
  var before = State {}
  for name in ["ann", "bob"] { before.join(name, "key") }
  _ = before.perform("ann", :meet("bob", 0))

  var after = copy before, tx = saved_state.fake_tx("", Moment.epoch())
  after.town.meetings[0].appointment = appointments.Appointment {
    square: helpers.at("P10"),
    start: 1,
  }

  saved_state.run_rules(before, after, edit tx)
  expect tx.broken_rule is not none
}

fn State.answer(edit self, name: Str, line: Str) -> Text {
  var draft = copy self
  reply = match protocol.parse(line) {
    :view(view) => draft.show(name, view)
    :action(action) => draft.perform(name, action)
    :quit => ""
  } catch refusal {
    return "! {refusal.reason}"
  }

  self = draft
  reply
}

test "a barge and its load stay their trader's through dusk and absence" {
  var state = State {}
  join_with_savings(edit state, "ann", 2000)
  for line in ["refit barge", "buy 20 fish from acadja", "go acadja"] {
    _ = state.answer("ann", line)
  }

  for _ in 0..145 { state.play_turn(Set.of(state.town.traders())) }

  kept = "1320 cowries, and carry 20 fish (200 of 300 kg, heavy).\nYour canoe is a barge"
  expect state.town.day == 2 and state.answer("ann", "look").contains(kept)

  state.play_without_anyone(12)
  expect not state.town.is_trader("ann")
  state.resume("ann")
  expect state.answer("ann", "look").contains(kept)
}

// All that cy is sent while prying, after ann has typed `secrets`.
fn seen_by_outsider(secrets: [Text]) -> List<Text> {
  var state = State {}, seen = List<Text>()
  for name in ["ann", "bob", "cy"] { state.join(name, "key") }
  for secret in secrets { expect state.answer("ann", secret).starts_with("You offer") }

  probes = [
    "help",
    "look",
    "map",
    "canoes",
    "offers",
    "offers fish",
    "report",
    "buy 1 fish from ann",
    "sell 1 fish to ann",
    "buy 1 fish from ann at 50",
    "sell 1 fish to ann at 1",
    "buy 1 fish at 50",
    "sell 1 fish at 1",
    "withdraw",
    "meet ann",
  ]
  for probe in probes {
    seen.push(state.answer("cy", probe))
    state.play_turn(Set.of(state.town.traders()))
  }

  seen + [state.noticeboard.read_from(0, "cy")]
}

test "an outsider can't tell that one trader has an offer open to another" {
  secret: Text = each("sell 1 fish to bob at 7", "buy 1 fish from bob at 7")
  expect seen_by_outsider([secret]) == seen_by_outsider([])
}

// ## Random play

// The lines that a day's report should have, given all that happened and when.
fn expected_lines(events: [(Int, News)]) -> List<Text> {
  trades = events.flat_map(((now, news)) => news.trades.map(trade => (now, trade)))
  misses = events.flat_map(((now, news)) => news.misses.map(miss => (now, miss)))
  var lines = List<Text>()
  for _, alike in trades.group_by(
    ((_, trade)) => "{trade.sale.seller} {trade.sale.buyer} {trade.sale.good.name}"
  ) {
    (first, sale) = (clock.label(alike[0].0), alike[0].1.sale)
    baskets = alike.sum(((_, trade)) => trade.baskets)
    cowries = alike.sum(((_, trade)) => trade.baskets * trade.sale.price)
    lines.push(
      "  {first} {sale.seller} sold {sale.good.counted(baskets)} to {sale.buyer} for {cowries}."
    )
  }

  for miss, alike in misses.group_by(((_, text)) => Text(text)) {
    lines.push(
      "  {clock.label(alike[0].0)} {miss}{if alike.size > 1 { " ({alike.size} times)" } else { "" }}"
    )
  }

  for (now, news) in events {
    for refit in news.refits {
      payment = if refit.cost > 0 { "paid {refit.cost}" } else { "got {-refit.cost} back" }
      lines.push("  {clock.label(now)} {refit.trader} took a {refit.model.name}, and {payment}.")
    }
  }

  lines.sorted()
}

fn State.reported_lines(self) -> List<Text> {
  var lines = List<Text>(), page = 1
  loop {
    text = @show("ann", :report(none, page))
    for line in text.lines() {
      if line.starts_with("  ") { lines.push(line) }
    }

    if not text.contains("For more") { return lines.sorted() }
    page += 1
  }
}

// `turns_away` has the players who aren't connected.
data Game {
  rng: Rng,
  is_rich: Bool,
  state: State = State {},
  auditor: Auditor = Auditor {},
  turns_away: Map<Text, Int> = Map(),
  events: List<(Int, News)> = [],
}

fn Game.act_at_random(edit self) {
  name = one_of(edit @rng, traders)
  before = copy @state.town
  if @turns_away.has(name) {
    if @rng.below(8) > 0 { return }
    @turns_away.swap_remove(name)
    @state.resume(name)
    if not before.is_trader(name) {
      expect @state.town.fleet.hulls[name] == @auditor.last_seen[name]
    }
  } else if @rng.below(20) == 0 {
    @turns_away[name] = 0
  } else {
    command = if @is_rich {
      rich_command(before, edit @rng)
    } else {
      random_command(before, edit @rng)
    }

    _ = @state.answer(name, command)
    @events.push((before.fleet.now, @auditor.audit_command(before, @state.town, name, command)))

    view = one_of(edit @rng, ["look", "map", "offers", "canoes"])
    expect not @state.answer(name, view).starts_with("!")
  }
}

fn Game.play_turn(edit self) {
  before = copy @state.town
  @state.play_turn(Set.of(traders.filter(name => not @turns_away.has(name))))
  @events.push((@state.town.fleet.now, @auditor.audit_turn(before, @state.town)))

  for _, edit turns in @turns_away { turns += 1 }
  for name in before.traders() {
    should_stay =
      (@turns_away.get(name) else 0) < 12 or not @auditor.last_seen[name].diary.is_empty()
    expect @state.town.is_trader(name) == should_stay
  }
}

test "while traders come and go at random, each report has every trade and missed connection" {
  set_time_limit(120s)
  var sales = 0, refits = 0
  for seed in 0..30 {
    var game = Game { rng: random.new(seed), is_rich: seed >= 20 }
    for name in traders {
      if game.is_rich {
        join_with_savings(edit game.state, name, 5000)
      } else {
        game.state.join(name, "key")
      }
    }

    for _ in 0..290 {
      for _ in 0..game.rng.below(8) { game.act_at_random() }
      game.play_turn()
      if game.state.town.fleet.now < clock.dusk { continue }

      lines = game.state.reported_lines()
      expect lines == expected_lines(replace(edit game.events, []))
      if not game.is_rich { sales += lines.count(line => line.contains(" sold ")) }
      refits += lines.count(line => line.contains(" took a "))
    }
  }

  // New traders have nothing to sell, so a day may pass without a trade.
  expect sales > 100 and refits > 50
}
