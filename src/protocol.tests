expect parse("  GO to  F4 ") == :action(:go("f4"))
expect parse("") == :view(:look)
expect parse("go") fails Refusal { reason: "Type it like this: go PLACE" }
expect parse("swim") fails Refusal { reason: "There's no such command. Try `help`." }
expect parse("go \u{1b}[2J") fails Refusal { reason: "Please type plain ASCII." }

test "any line is a request or is refused" (verb: Verb, rest: List<Text>) {
  _ = parse("{verb.name} {rest.join(" ")}") catch _ {}
}
