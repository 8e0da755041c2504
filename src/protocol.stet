// Turns a line from a player who has signed in into a request.
import ./refusal { Refusal }

pub type View = help | look | map
pub type Action = go(place: Text)
pub type Request = view(View) | action(Action) | quit

table Verb | usage: Str | purpose: Str {
  look     | "look"     | "your canoe and what's alongside (or just press Enter)"
  map      | "map"      | "the lake, and who is where"
  go       | "go PLACE" | "paddle to a square such as F4, a landing, or where a canoe is now"
  help     | "help"     | "this list"
  quit     | "quit"     | "leave; your canoe is kept for you"
}

fn Verb.row(self) -> List<Text> { [@usage, @purpose] }

pub fn usages() -> List<List<Text>> { Verb.all.map(verb => verb.row()) }

pub fn parse(line: [u8]) -> Request {
  // A refusal may quote a word, so this keeps control characters off the player's terminal.
  if not line.all(byte => byte is ' '..='~' | '\t') { fail Refusal("Please type plain ASCII.") }

  text = line.utf8_lossy().lower_ascii()
  match text.words().list() {
    [] | ["look"] => :view(:look)
    ["map"] => :view(:map)
    ["help"] => :view(:help)
    ["quit"] => :quit
    ["go", place] | ["go", "to", place] => :action(:go(place))
    [word, ..] => {
      verb = Verb.from_name(word) else fail Refusal("There's no such command. Try `help`.")
      fail Refusal("Type it like this: {verb.usage}")
    }
  }
}
