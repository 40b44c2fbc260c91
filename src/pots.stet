// What a potter can make: the forms, the clays and the coatings.

// A form's footprint is in squares of shelf, and its height is in hands. `days` is the work that it
// takes, and `value` is what an ordinary one sells for.
pub table Form | width: Int | length: Int | height: Int | days: Int | value: Int {
  cup          | 1          | 1           | 1           | 1         | 8
  bottle       | 1          | 1           | 2           | 2         | 18
  dish         | 2          | 1           | 1           | 2         | 17
  vase         | 1          | 1           | 3           | 3         | 28
  bowl         | 2          | 2           | 1           | 3         | 30
  teapot       | 2          | 1           | 2           | 4         | 38
  platter      | 3          | 2           | 1           | 5         | 54
  jar          | 2          | 2           | 3           | 6         | 64
}

// A clay is sound from the heat at which it matures up to the one above which it slumps, in °C.
pub table Clay | matures: Int | slumps: Int | cost: Int | value_percent: Int {
  earthenware  | 1000         | 1170        | 1         | 75
  stoneware    | 1130         | 1310        | 2         | 100
  porcelain    | 1210         | 1340        | 5         | 140
}

pub table Coating | cost: Int {
  bare            | 0
  slip            | 1
  amber           | 1
  shino           | 2
  tenmoku         | 2
  celadon         | 3
}

// The number that's chalked on a pot until it's fired.
pub const max_number = 99
pub type Number = Int where 1 <= it <= max_number

pub data Pot { number: Number, form: Form, clay: Clay, coating: Coating }

// Whether the two differ in nothing but their numbers.
pub fn Pot.is_like(self, other: Pot) -> Bool { self == Pot { ..other, number: @number } }

// What its clay and coating cost. A form that takes longer uses more of both.
pub fn Pot.cost(self) -> Int { @form.days * (@clay.cost + @coating.cost) }

expect Pot { number: 1, form: :jar, clay: :porcelain, coating: :celadon }.cost() == 48
