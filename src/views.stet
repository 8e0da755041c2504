// What a player sees of the town.
import unicode
import ./canoes { Load, Model }
import ./clock
import ./goods { Cargo, Good }
import ./hulls { Kind }
import ./lake { Square }
import ./offers { Offer }
import ./paddling
import ./protocol
import ./rafts
import ./town { Meeting, Town }

fn columns(rows: [List<Text>]) -> Text {
  unicode.format_table(rows, []).lines().map(line => "  {line}").join("\n")
}

const introduction = """
  Buy fish at the acadja, produce at the gardens and meals at the kitchen. Households
  pay more for them, and customers in canoes pay the most. Try this:
    buy 6 fish from acadja
    go acadja
    offers fish
  You can make an offer from anywhere, but baskets pass only while the two of you touch,
  or are joined by touching hulls. So `go` to a landing, and `meet` a canoe. Or drift on
  the current and call out a bargain, and customers will paddle over and tie up.
  Over 30 kg slows a dugout, and over 70 kg slows it more. Load up before you `meet`.
  Save up, and the yard at dossou will sell you a faster or a bigger canoe. See `canoes`.
  """

pub fn help() -> Text { "{introduction}\n\nCommands:\n{columns(protocol.usages())}" }

// ## The canoe

fn cargo_text(cargo: Cargo) -> Text {
  aboard = Good.all.filter(good => cargo.count(good) > 0)
  if aboard.is_empty() { return "nothing" }
  aboard.map(good => good.counted(cargo.count(good))).join(", ")
}

fn helm_text(town: Town, name: Str) -> Text {
  match town.helms.get(name) {
    some(:paddling(goal)) => "paddling for {lake.label(goal)}"
    some(:tied(other)) => "tied to {other}"
    none => if lake.terrain(town.fleet.hulls[name].square) is :current(_) {
      "drifting"
    } else {
      "resting"
    }
  }
}

fn meeting_text(town: Town, name: Str, meeting: Meeting) -> Text {
  partner = meeting.partner_of(name)
  when = meeting.appointment.label()
  if meeting.has_begun(town.fleet.now) {
    "You're with {partner} until {clock.label(meeting.appointment.end())}."
  } else if meeting.stage is not :proposed {
    "You'll meet {partner} {when}."
  } else if meeting.host == name {
    "You've asked {partner} to meet {when}."
  } else {
    "{partner} has asked you to meet {when}."
  }
}

pub fn look(town: Town, name: Str) -> Text {
  canoe = town.fleet.hulls[name]
  time = "Day {town.day}, {clock.label(town.fleet.now)}"
  load = "{canoe.cargo.kilos()} of {canoe.max_kilos()} kg, {canoe.load().name}"
  var lines: List<Text> = [
    "{time}. You're at {lake.label(canoe.square)}, {helm_text(town, name)}.",
    "You have {canoe.cowries} cowries, and carry {cargo_text(canoe.cargo)} ({load}).",
    "Your canoe is a {canoe.model.name}, with {canoe.pace().strokes} strokes a turn.",
  ]

  alongside = town.fleet.hulls.keys()
    .filter(other => other != name and canoe.touches(town.fleet.hulls[other]))
  if not alongside.is_empty() { lines.push("Alongside: {alongside.join(", ")}.") }

  mates = rafts.mates(town, name)
  if not mates.is_empty() { lines.push("In your raft: {mates.join(", ")}.") }

  for meeting in town.meetings_of(name) { lines.push(meeting_text(town, name, meeting)) }

  for offer in town.offers {
    if offer.owner == name { lines.push("You're offering to {offer.terms()}.") }
  }

  lines.join("\n")
}

// ## The yard

fn load_text(load: Load) -> Text { "{load.pace.strokes} up to {load.max_kilos} kg" }

fn model_row(model: Model, own: Model) -> List<Text> {
  cost = model.cost_in_place_of(own)
  [
    model.name,
    "{model.price}",
    if model == own { "yours" } else if cost < 0 { "get {-cost} back" } else { "pay {cost}" },
    "{model.baskets_per_turn} baskets",
    model.loads.map(load => load_text(load)).join(", "),
  ]
}

pub fn price_list(town: Town, name: Str) -> Text {
  var rows: List<List<Text>> = [["Canoe", "Price", "For you", "Buys a turn", "Strokes a turn"]]
  for model in Model.all { rows.push(model_row(model, town.fleet.hulls[name].model)) }

  place = "{canoes.yard.name} ({lake.label(canoes.yard_square)})"
  "The yard is at {place}. It takes your old canoe for half its price: `refit CANOE`.\n{columns(rows)}"
}

// ## Offers

fn offer_row(town: Town, name: Str, offer: Offer) -> List<Text> {
  canoe = town.fleet.hulls[name]
  owner = town.fleet.hulls[offer.owner]
  berth = paddling.berth(canoe, owner.square) else panic("no hull is in the reeds")
  minutes = canoe.turns_to(berth) * clock.minutes_per_turn
  deadline =
    town.customers.get(offer.owner).map(it => ", until {clock.label(it.leaves_at)}") else ""
  [
    offer.owner,
    "will {offer.terms()}",
    "{owner.kind.name} at {lake.label(owner.square)}",
    "{minutes} min away{deadline}",
  ]
}

pub fn open_offers(town: Town, name: Str, good: Good?) -> Text {
  var open =
    town.offers.filter(offer => offer.is_open_to(name) and (good is none or good == offer.good))
  if open.is_empty() { return "There are no offers for you." }
  open.sort_by(offer => (Int(offer.good), Int(offer.side), -offer.price))
  "Offers, in cowries a basket:\n{columns(open.map(offer => offer_row(town, name, offer)))}"
}

// ## The map

const legend: [Str; lake.height] = [
  "",
  "@ you",
  "a a canoe, by its initial",
  "+ several canoes",
  "A a landing, by its initial",
  "> the current",
  `" hyacinth, which is slow`,
  "# reeds",
  "",
  "",
  "",
]

fn symbol_for(town: Town, name: Str, square: Square) -> u8 {
  if not lake.is_water(square) { return lake.symbol(square) }
  if town.fleet.hulls[name].square == square { return '@' }
  match town.fleet.hulls.filter_map((other, hull) => if hull.square == square {
    other[0]
  } else {
    none
  }) {
    [] => lake.symbol(square)
    [initial] => initial
    else => '+'
  }
}

pub fn map(town: Town, name: Str) -> Text {
  var text = "   "
  for column in 0..lake.width { text.add(" {Char('A' + u8(column))}") }

  for row, note in legend {
    text.add("\n{"{row + 1}".pad_start(2)} ")
    for column in 0..lake.width {
      text.add(" {Char(symbol_for(town, name, row * lake.width + column))}")
    }

    if note != "" { text.add("    {note}") }
  }

  for kind in Kind.all {
    places = town.fleet.hulls.filter_map((other, hull) => {
      if hull.kind == kind { "{other} {lake.label(hull.square)}" } else { none }
    })

    for some_places in places.chunks(5) { text.add("\n{kind.name}s: {some_places.join(", ")}") }
  }

  text
}
