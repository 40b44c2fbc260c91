test "one celadon cup, from the coldest corner to the hottest" {
  heats = [1129, 1130, 1194, 1195, 1310, 1311]
  expect heats.map(heat => finish_of(:stoneware, :celadon, heat, 0))
    == [:underfired, :dry, :dry, :jade, :jade, :slumped]
}

test "the same cup, from full shelter to none" {
  pinches = [7, 8, 24, 25, 85, 86]
  expect pinches.map(ash => finish_of(:stoneware, :celadon, 1250, ash))
    == [:jade, :olive, :olive, :waterfall, :waterfall, :fused]
}

test "ash glazes bare clay, if it's hot enough to melt" {
  heats = [1189, 1190, 1289, 1290]
  expect heats.map(heat => finish_of(:stoneware, :bare, heat, 30))
    == [:crusted, :ashglass, :ashglass, :dragonfly]
}

test "ash helps a glaze to melt" {
  expect finish_of(:stoneware, :shino, 1150, 9) == :dry
  expect finish_of(:stoneware, :shino, 1150, 10) == :ember
}

test "the clay matters too" {
  expect Clay.all.map(clay => finish_of(clay, :celadon, 1220, 0)) == [:slumped, :jade, :sky]
}

test "just the ruined finishes are worthless" {
  finish = each(Finish.all)
  expect (finish.surface == :ruined) == (finish.value_percent == 0)
}

test "the hint for a finish names the coating that gives it" {
  coating = each(Coating.all)
  for clay in Clay.all {
    for heat in 1000..=1340 by 10 {
      for ash in [0, 10, 30] {
        finish = finish_of(clay, coating, heat, ash)
        expect not finish.is_success() or recipe(finish).starts_with(coating.name)
      }
    }
  }
}
