// Turns a line from a player who has signed in into a request.
import ./canoes { Model }
import ./clock { Turn }
import ./goods { Baskets, Good, Price }
import ./offers { Side }
import ./refusal { Refusal }

// Whom an offer is for, and at what price. With no price, it takes up the partner's own offer.
pub type Audience = everyone(Price) | partner(name: Text, price: Price?)
pub data Order { side: Side, baskets: Baskets, good: Good, audience: Audience }

pub type View = help | look | map | canoes | offers(Good?) | report(day: Int?, page: Int)

pub type Action =
  | go(place: Text)
  | offer(Order)
  | withdraw(Good?)
  | tie(Text)
  | untie
  | meet(guest: Text, earliest: Turn)
  | accept(Text)
  | cancel(Text)
  | refit(Model)

pub type Request = view(View) | action(Action) | quit

table Verb | usage: Str                          | purpose: Str {
  look     | "look"                              | "your canoe and plans (or just press Enter)"
  map      | "map"                               | "the lake, and who is where"
  go       | "go PLACE"                          | "paddle to a square like F4, or to a name"
  offers   | "offers [GOOD]"                     | "who is buying and selling"
  buy      | "buy N GOOD [from NAME] [at PRICE]" | "bargain with one seller, or call out to all"
  sell     | "sell N GOOD [to NAME] [at PRICE]"  | "bargain with one buyer, or call out to all"
  withdraw | "withdraw [GOOD]"                   | "take back your offers"
  meet     | "meet NAME [after HH:MM]"           | "propose a place that you can both reach"
  accept   | "accept NAME"                       | "agree to a proposed meeting"
  cancel   | "cancel NAME"                       | "turn down a proposal, or call off a meeting"
  tie      | "tie NAME"                          | "tie up to a canoe, to drift with it or be towed"
  untie    | "untie"                             | "let go of all ropes"
  canoes   | "canoes"                            | "what the yard has, and what you'd pay"
  refit    | "refit CANOE"                       | "at the yard, change your canoe for another"
  report   | "report [DAY] [PAGE]"               | "a day's trades and missed connections"
  help     | "help"                              | "this list"
  quit     | "quit"                              | "leave; your canoe is kept for you"
}

fn Verb.row(self) -> List<Text> { [@usage, @purpose] }

pub fn usages() -> List<List<Text>> { Verb.all.map(verb => verb.row()) }

pub fn parse(line: [u8]) -> Request {
  // A refusal may quote a word, so this keeps control characters off the player's terminal.
  if not line.all(byte => byte is ' '..='~' | '\t') { fail Refusal("Please type plain ASCII.") }

  text = line.utf8_lossy().lower_ascii()
  words = text.words().list()
  match words {
    [] | ["look"] => :view(:look)
    ["map"] => :view(:map)
    ["canoes"] => :view(:canoes)
    ["help"] => :view(:help)
    ["quit"] => :quit
    ["go", place] | ["go", "to", place] => :action(:go(place))
    ["offers"] => :view(:offers(none))
    ["offers", good] => :view(:offers(parse_good(good)))
    ["report"] => :view(:report(none, 1))
    ["report", day] => :view(:report(parse_int(day), 1))
    ["report", day, page] => :view(:report(parse_int(day), parse_int(page)))
    ["withdraw"] => :action(:withdraw(none))
    ["withdraw", good] => :action(:withdraw(parse_good(good)))
    ["buy", count, good, ..] => :action(:offer(parse_order(:buy, count, good, words[3..])))
    ["sell", count, good, ..] => :action(:offer(parse_order(:sell, count, good, words[3..])))
    ["meet", name] => :action(:meet(name, 0))
    ["meet", name, "after", time] => :action(:meet(name, parse_time(time)))
    ["accept", name] => :action(:accept(name))
    ["cancel", name] => :action(:cancel(name))
    ["tie", name] | ["tie", "to", name] => :action(:tie(name))
    ["untie"] => :action(:untie)
    ["refit", model] => :action(:refit(parse_model(model)))
    [word, ..] => {
      verb = Verb.from_name(word) else fail Refusal("There's no such command. Try `help`.")
      fail Refusal("Type it like this: {verb.usage}")
    }
  }
}

fn parse_order(side: Side, count: Str, good: Str, rest: [Str]) -> Order {
  baskets = parse_number(count, goods.max_baskets, "The number of baskets")
  audience: Audience = match rest {
    ["at", price] => :everyone(parse_price(price))
    [word, name] if word == side.preposition => :partner(name, none)
    [word, name, "at", price] if word == side.preposition => :partner(name, parse_price(price))
    else =>
      fail Refusal("End it with `{side.preposition} NAME`, `at PRICE` or both, in that order.")
  }

  Order { side, baskets, good: parse_good(good), audience }
}

fn parse_good(word: Str) -> Good {
  if word == "meal" { return :meals }
  Good.from_name(word) else fail Refusal("The goods are fish, produce and meals.")
}

fn parse_model(word: Str) -> Model {
  Model.from_name(word)
    else fail Refusal("There's no such canoe. The canoes are dugout, skiff, barge and pirogue.")
}

fn parse_price(word: Str) -> Price { parse_number(word, goods.max_price, "A price") }

fn parse_time(word: Str) -> Turn {
  clock.parse(word) else fail Refusal("A time is from 06:00 to 18:00.")
}

fn parse_int(word: Str) -> Int {
  word.to_int() else fail Refusal("{word} should be a number.")
}

fn parse_number(word: Str, most: Int, what: Str) -> Int {
  if word.to_int() is some(number) and 1 <= number <= most { return number }
  fail Refusal("{what} has to be from 1 to {most}.")
}
