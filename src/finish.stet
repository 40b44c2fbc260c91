// What heat and ash do to a clay and its coating.
import ./pots { Clay, Coating }

pub type Surface = pale | glassy | ruined

pub table Finish | surface: Surface | value_percent: Int | look: Str {
  underfired     | :ruined          | 0                  | "It never matured, and it's still soft enough to scratch."
  slumped        | :ruined          | 0                  | "The clay gave way in the heat and folded in on itself."
  crusted        | :ruined          | 0                  | "A gray scab of ash, too cool to melt, covers it."
  fused          | :ruined          | 0                  | "The coating ran down and welded it to the shelf."
  dry            | :pale            | 45                 | "The coating never melted, and feels like chalk."
  plain          | :pale            | 70                 | "Quiet bare clay, the color of biscuit."
  sesame         | :pale            | 125                | "Golden specks of ash lie on it like scattered seeds."
  ashglass       | :glassy          | 190                | "Melted ash has wrapped it in runs of bottle green."
  dragonfly      | :glassy          | 320                | "Ash has streamed down it and hangs in blue-green beads."
  blush          | :pale            | 130                | "Soft peach clouds drift over a cream ground."
  scarlet        | :pale            | 200                | "The flame has licked it in long red strokes."
  toast          | :pale            | 115                | "An even nut brown, a little rough to the thumb."
  moss           | :glassy          | 165                | "Wet green ash creeps across a rust-red ground."
  honey          | :glassy          | 150                | "Clear gold, deepening where it has pooled."
  tortoiseshell  | :glassy          | 230                | "Flecks of ash have bled into brown and gold dapples."
  snow           | :pale            | 140                | "Thick, soft white, pricked with tiny holes."
  ember          | :glassy          | 210                | "Orange glows up through a crackled white skin."
  smoke          | :glassy          | 250                | "Soot is trapped under the gloss in silver-black veils."
  mirror         | :glassy          | 155                | "A black so deep that you can see the window in it."
  oilspot        | :glassy          | 290                | "Silver drops float on black, like stars on a pond."
  harefur        | :glassy          | 230                | "Fine russet streaks comb down through the black."
  teadust        | :glassy          | 170                | "Yellow-green crystals cloud a dark satin ground."
  jade           | :glassy          | 210                | "Cool, flawless green, like still water."
  sky            | :glassy          | 280                | "The blue of the sky just after rain."
  olive          | :glassy          | 125                | "Ash has freckled the green and muddied it."
  waterfall      | :glassy          | 185                | "Milky blue ash pours down through the green."
}

// A piece with a fine finish is what SPEC.md and the help call a success.
pub fn Finish.is_fine(self) -> Bool { @surface != :ruined and self != :dry }

// Pinches of ash at which a pot counts as dusted, and as thick with it.
pub const dusted_ash = 8
pub const thick_ash = 25

// Thick ash is only a crust below this heat.
pub const ash_melts = 1190

type AshGrade = clean | dusted | thick

fn ash_grade(ash: Int) -> AshGrade {
  if ash >= thick_ash { :thick } else if ash >= dusted_ash { :dusted } else { :clean }
}

pub data Melt { melts: Int, runs: Int }

// A glaze melts at one heat and runs above another. Bare clay and slip do neither.
pub table melt_of(coating: Coating) -> Melt? {
  :bare or :slip => none
  :amber         => Melt { melts: 1040, runs: 1200 }
  :shino         => Melt { melts: 1160, runs: 1390 }
  :tenmoku       => Melt { melts: 1180, runs: 1320 }
  :celadon       => Melt { melts: 1195, runs: 1335 }
}

pub fn finish_of(clay: Clay, coating: Coating, heat: Int, ash: Int) -> Finish {
  claim (result == :underfired) == (heat < clay.matures)
  claim (result == :slumped) == (heat > clay.slumps)

  // Nothing is glassy without a glaze or ash to make the glass.
  claim if coating is :bare | :slip and ash < thick_ash { result.surface != :glassy }

  // A pot that's kept clean, and within the heats that the guide gives, is never spoiled.
  claim if 0 <= ash < dusted_ash
      and clay.matures <= heat <= clay.slumps
      and (if melt_of(coating) is some(melt) {
        melt.melts <= heat <= melt.runs - dusted_ash
      } else {
        true
      }) {
    result.is_fine()
  }

  if heat < clay.matures { return :underfired }
  if heat > clay.slumps { return :slumped }
  if ash >= thick_ash and heat < ash_melts { return :crusted }
  if melt_of(coating) is some(melt) {
    // Ash is a flux: each pinch softens a glaze as much as one more degree.
    if heat + ash < melt.melts { return :dry }
    if heat + ash > melt.runs { return :fused }
  }

  sound_finish(clay, coating, heat, ash_grade(ash))
}

table sound_finish(clay: Clay, coating: Coating, heat: Int, ash: AshGrade) -> Finish {
  _          | :bare    | _           | :clean  => :plain
  _          | :bare    | _           | :dusted => :sesame
  _          | :bare    | 1290..=1340 | :thick  => :dragonfly
  _          | :bare    | _           | :thick  => :ashglass
  _          | :slip    | 1230..=1340 | :clean  => :scarlet
  _          | :slip    | _           | :clean  => :blush
  _          | :slip    | _           | :dusted => :toast
  _          | :slip    | _           | :thick  => :moss
  _          | :amber   | _           | :clean  => :honey
  _          | :amber   | _           | _       => :tortoiseshell
  _          | :shino   | _           | :clean  => :snow
  _          | :shino   | _           | :dusted => :ember
  _          | :shino   | _           | :thick  => :smoke
  _          | :tenmoku | 1260..=1340 | :clean  => :oilspot
  _          | :tenmoku | _           | :clean  => :mirror
  _          | :tenmoku | _           | :dusted => :harefur
  _          | :tenmoku | _           | :thick  => :teadust
  :porcelain | :celadon | _           | :clean  => :sky
  _          | :celadon | _           | :clean  => :jade
  _          | :celadon | _           | :dusted => :olive
  _          | :celadon | _           | :thick  => :waterfall
}

// The hint that comes with an order. The heat and the ash are for the potter to find.
pub table recipe(finish: Finish) -> Str {
  :plain or :sesame or :ashglass or :dragonfly => "bare"
  :blush or :scarlet or :toast or :moss        => "slip"
  :honey or :tortoiseshell                     => "amber"
  :snow or :ember or :smoke                    => "shino"
  :mirror or :oilspot or :harefur or :teadust  => "tenmoku"
  :jade or :olive or :waterfall                => "celadon"
  :sky                                         => "celadon porcelain"
  :underfired or :slumped or :crusted or :fused or :dry => "any"
}
