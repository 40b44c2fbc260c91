import ./helpers { say }
import ./pottery { Pottery }

test "one celadon cup, from the coldest corner to the hottest" {
  heats = [1129, 1130, 1194, 1195, 1310, 1311]
  expect heats.map(heat => finish_of(:stoneware, :celadon, heat, 0))
    == [:underfired, :dry, :dry, :jade, :jade, :slumped]
}

test "the same cup, from full shelter to none" {
  pinches = [7, 8, 24, 25, 85, 86]
  expect pinches.map(ash => finish_of(:stoneware, :celadon, 1250, ash))
    == [:jade, :olive, :olive, :waterfall, :waterfall, :fused]
}

test "ash glazes bare clay, if it's hot enough to melt" {
  heats = [1189, 1190, 1289, 1290]
  expect heats.map(heat => finish_of(:stoneware, :bare, heat, 30))
    == [:crusted, :ashglass, :ashglass, :dragonfly]
}

test "ash helps a glaze to melt" {
  expect finish_of(:stoneware, :shino, 1150, 9) == :dry
  expect finish_of(:stoneware, :shino, 1150, 10) == :ember
}

test "the clay matters too" {
  expect Clay.all.map(clay => finish_of(clay, :celadon, 1220, 0)) == [:slumped, :jade, :sky]
}

test "just the ruined finishes are worthless" {
  finish = each(Finish.all)
  expect (finish.surface == :ruined) == (finish.value_percent == 0)
}

test "the hint for a finish names the coating that gives it" {
  coating = each(Coating.all)
  for clay in Clay.all {
    for heat in 1000..=1340 by 10 {
      for ash in [0, 10, 30] {
        finish = finish_of(clay, coating, heat, ash)
        expect not finish.is_fine() or recipe(finish).starts_with(coating.name)
      }
    }
  }
}

test "a piece that lands right at a limit gets that limit's finish" {
  (moves, heat, ash, expected, price) = each(
    ("make cup; place 1 M4; fire 9", 1183, 25, Finish.crusted, 0),
    ("make cup tenmoku; place 1 A3; fire 13", 1299, 22, Finish.fused, 0),
    ("make cup; make cup tenmoku; place 1 G1 2 G2; fire 13", 1260, 5, Finish.oilspot, 24),
  )
  var pottery = Pottery(1)
  _ = say(edit pottery, moves)
  sale = pottery.notebook[0].sales.last() else panic("nothing was fired")
  expect sale.piece.exposure.heat == heat and sale.piece.exposure.ash == ash
  expect sale.piece.finish == expected and sale.price == price
}

// The limits that players aim for, and that their notebooks rely on. They repeat the code's numbers
// on purpose, so that one slip can't change both.

table fault_of_clay(clay: Clay, heat: Int) -> Finish? {
  :earthenware | 0..=999     => :underfired
  :earthenware | 1000..=1170 => none
  :stoneware   | 0..=1129    => :underfired
  :stoneware   | 1130..=1310 => none
  :porcelain   | 0..=1209    => :underfired
  :porcelain   | 1210..=1340 => none
  _            | _           => :slumped
}

table fault_of_ash(heat: Int, ash: Int) -> Finish? {
  _        | 0..=24 => none
  0..=1189 | _      => :crusted
  _        | _      => none
}

table fault_of_coating(coating: Coating, heat_plus_ash: Int) -> Finish? {
  :bare or :slip | _           => none
  :amber         | 0..=1039    => :dry
  :amber         | 1040..=1200 => none
  :shino         | 0..=1159    => :dry
  :shino         | 1160..=1390 => none
  :tenmoku       | 0..=1179    => :dry
  :tenmoku       | 1180..=1320 => none
  :celadon       | 0..=1194    => :dry
  :celadon       | 1195..=1335 => none
  _              | _           => :fused
}

fn fine_finish(clay: Clay, coating: Coating, heat: Int, ash: Int) -> Finish {
  clean_dusted_thick: [Finish; 3] = match coating {
    :bare => [:plain, :sesame, if heat < 1290 { :ashglass } else { :dragonfly }]
    :slip => [if heat < 1230 { :blush } else { :scarlet }, :toast, :moss]
    :amber => [:honey, :tortoiseshell, :tortoiseshell]
    :shino => [:snow, :ember, :smoke]
    :tenmoku => [if heat < 1260 { :mirror } else { :oilspot }, :harefur, :teadust]
    :celadon => [if clay == :porcelain { :sky } else { :jade }, :olive, :waterfall]
  }

  clean_dusted_thick[if ash < 8 { 0 } else if ash < 25 { 1 } else { 2 }]
}

test "every clay and coating keeps to its limits, to the degree and the pinch" {
  clay = each(Clay.all)
  coating = each(Coating.all)
  for heat in 900..=1450 {
    for ash in 0..=250 {
      expected = fault_of_clay(clay, heat)
        else fault_of_ash(heat, ash)
        else fault_of_coating(coating, heat + ash)
        else fine_finish(clay, coating, heat, ash)
      expect (heat, ash, finish_of(clay, coating, heat, ash)) == (heat, ash, expected)
    }
  }
}
