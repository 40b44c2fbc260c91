// Reads what the player types.
import ./finish { Finish }
import ./flame { Wood, max_wood }
import ./kiln { Square }
import ./pots { Clay, Coating, Form, Number }

pub type Count = Int where it >= 1

pub data Batch { count: Count, form: Form, clay: Clay, coating: Coating }
pub data Placing { number: Number, corner: Square, is_turned: Bool }

// A command that changes the game.
pub type Action =
  | make(Batch)
  | coat(List<Number>, Coating)
  | scrap(List<Number>)
  | place(List<Placing>)
  | lift(List<Number>)
  | lift_all
  | stack
  | fire(Wood)
  | repeat(firing: Count)

// A command that only looks.
pub type Query =
  | help
  | guide
  | status
  | kiln
  | forecast(Wood?)
  | notebook
  | finish_page(Finish)
  | firing_page(Count)

pub type Command = act(Action) | ask(Query) | quit

pub table Verb | usage: Str                      | purpose: Str {
  make         | "make 3 cups porcelain celadon" | "make pots (bare stoneware, unless you say)"
  coat         | "coat 1 2 shino"                | "change the coating of pots, by number"
  scrap        | "scrap 1 2"                     | "scrap pots (only this season's give days back)"
  place        | "place 1 F2 2 K4 turned"        | "set pots down, by their top left squares"
  stack        | "stack"                         | "have the apprentice load whatever is on the rack"
  lift         | "lift 1 2"                      | "take pots out of the kiln (or: lift all)"
  kiln         | "kiln"                          | "see the shelves, and where flame would go"
  forecast     | "forecast 10"                   | "show the risks of 1 to {max_wood} stacks (or: forecast)"
  fire         | "fire 10"                       | "burn 1 to {max_wood} stacks of wood, and unload"
  status       | "status"                        | "see your purse, your rack and the orders"
  notebook     | "notebook"                      | "see your successes (or: notebook 3, notebook jade)"
  repeat       | "repeat 3"                      | "make and place the load of an earlier firing"
  guide        | "guide"                         | "read about forms, clays, coatings and fire"
  help         | "help"                          | "see this list"
  quit         | "quit"                          | "stop playing (every move is saved)"
}

pub type Mistake = unknown_verb | misused(Verb)

pub fn parse(line: Str) -> Command {
  lower = line.lower_ascii().replace(",", " ")
  words = lower.words().list()
  first = words.first() else fail Mistake.unknown_verb
  verb = Verb.from_name(first) else fail Mistake.unknown_verb
  parse_rest(verb, words[1..]) else fail Mistake.misused(verb)
}

fn parse_rest(verb: Verb, words: [Str]) -> Command? {
  match verb {
    :make => :act(:make(try parse_batch(words)))
    :coat => {
      coating = try Coating.from_name(try words.last())
      :act(:coat(try parse_numbers(words[..words.size - 1]), coating))
    }
    :scrap => :act(:scrap(try parse_numbers(words)))
    :place => :act(:place(try parse_placings(words)))
    :lift if words is ["all"] => :act(:lift_all)
    :lift => :act(:lift(try parse_numbers(words)))
    :fire if words is [stacks] => :act(:fire(try parse_wood(stacks)))
    :forecast if words.is_empty() => :ask(:forecast(none))
    :forecast if words is [stacks] => :ask(:forecast(try parse_wood(stacks)))
    :stack if words.is_empty() => :act(:stack)
    :kiln if words.is_empty() => :ask(:kiln)
    :status if words.is_empty() => :ask(:status)
    :notebook if words.is_empty() => :ask(:notebook)
    :notebook if words is [word] => {
      if Finish.from_name(word) is some(finish) { return :ask(:finish_page(finish)) }
      :ask(:firing_page(try Count.of(try word.to_int())))
    }
    :repeat if words is [word] => :act(:repeat(try Count.of(try word.to_int())))
    :guide => :ask(:guide)
    :help => :ask(:help)
    :quit if words.is_empty() => :quit
    :stack | :fire | :forecast | :kiln | :status | :notebook | :repeat | :quit => none
  }
}

// The words may come in any order, but each kind of word only once.
fn parse_batch(words: [Str]) -> Batch? {
  var count: Count? = none, form: Form? = none, clay: Clay? = none, coating: Coating? = none
  for word in words {
    if count is none and word.to_int() is some(number) {
      count = try Count.of(number)
    } else if form is none and parse_form(word) is some(named) {
      form = named
    } else if clay is none and Clay.from_name(word) is some(named) {
      clay = named
    } else if coating is none and Coating.from_name(word) is some(named) {
      coating = named
    } else {
      return none
    }
  }

  Batch {
    count: count else 1,
    form: try form,
    clay: clay else :stoneware,
    coating: coating else :bare,
  }
}

fn parse_form(word: Str) -> Form? {
  Form.from_name(word.trim_suffix("s")) else Form.from_name(word.trim_suffix("es"))
}

fn parse_wood(word: Str) -> Wood? { Wood.of(try word.to_int()) }

fn parse_number(word: Str) -> Number? { Number.of(try word.to_int()) }

fn parse_numbers(words: [Str]) -> List<Number>? {
  if words.is_empty() { return none }

  var numbers = List<Number>()
  for word in words { numbers.push_unique(try parse_number(word)) }
  numbers
}

fn parse_placings(words: [Str]) -> List<Placing>? {
  if words.is_empty() { return none }

  var placings = List<Placing>(), at = 0
  while at < words.size {
    number = try parse_number(words[at])
    corner = try Square.from_name(try words.get(at + 1))
    is_turned = words.get(at + 2) == "turned"
    placings.push(Placing { number, corner, is_turned })
    at += if is_turned { 3 } else { 2 }
  }

  placings
}
