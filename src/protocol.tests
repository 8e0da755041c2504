expect parse("  GO to  F4 ") == :action(:go("f4"))
expect parse("") == :view(:look)
expect parse("go") fails Refusal { reason: "Type it like this: go PLACE" }
expect parse("canoes") == :view(:canoes) and parse("Refit SKIFF") == :action(:refit(:skiff))
expect parse("refit") fails Refusal { reason: "Type it like this: refit CANOE" }
expect parse("swim") fails Refusal { reason: "There's no such command. Try `help`." }
expect parse("go \u{1b}[2J") fails Refusal { reason: "Please type plain ASCII." }

expect parse("sell 1 meal to afi at 999") == :action(:offer(Order {
  side: :sell,
  baskets: 1,
  good: :meals,
  audience: :partner("afi", 999),
}))

expect parse("buy {each("0", "-1", "1000", "two")} fish at 5") fails Refusal { .. }

expect parse(
  "buy 1 {each("fish", "fish at 0", "fish at 1000", "fish to afi", "yams at 5")}"
) fails Refusal { .. }

test "any line is a request or is refused" (verb: Verb, rest: List<Text>) {
  _ = parse("{verb.name} {rest.join(" ")}") catch _ {}
}
