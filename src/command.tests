import ./helpers { square }

test "each example in the help is understood" { _ = parse(each(Verb.all).usage) }

test "make takes its words in any order, in any case" {
  line = each("make 2 dishes porcelain shino", "  MAKE Shino, porcelain dish 2 ")
  expect parse(line)
    == :act(:make(Batch { count: 2, form: :dish, clay: :porcelain, coating: :shino }))
}

expect parse("make vases")
  == :act(:make(Batch { count: 1, form: :vase, clay: :stoneware, coating: :bare }))

expect parse("coat 1 2 1 slip") == :act(:coat([1, 2], :slip))

expect parse("place 1 a1 turned 2 O8") == :act(:place([
  Placing { number: 1, corner: square("A1"), is_turned: true },
  Placing { number: 2, corner: square("O8"), is_turned: false },
]))

test "a line that's only partly understood is refused" {
  line = each(
    "make",
    "make 0 cups",
    "make cup jar",
    "make cup shino slip",
    "make 99999999999999999999 cups",
    "coat",
    "coat shino",
    "coat 1",
    "scrap",
    "scrap 100",
    "lift 1 all",
    "place 1",
    "place 1 A1 2",
    "place 1 A0",
    "fire",
    "fire 0",
    "fire 21",
    "fire 1 0",
    "forecast 0",
    "forecast 21",
    "forecast lots",
    "forecast 10 stacks",
    "quit smoking",
  )
  expect parse(line) fails Mistake.misused(_)
}

expect parse("dance") fails Mistake.unknown_verb

test "no line makes it panic" (verb: Verb, rest: Text) {
  _ = parse("{verb.name} {rest}") catch _ {}
}
