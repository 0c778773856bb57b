// The finished design on the first screen.
import ./design { Design }
import ./puzzle { Puzzle }

const vine_words = [
  "DEAR", "BAZAAR", "PARADE", "AROMA", "RAJAH", "JAGUAR", "MAROON", "JASPER", "CARAFE", "AURORA",
  "JUNGLE", "JOYFUL", "SITAR", "RAJA", "AURA", "KARMA", "ALTAR", "ORANGE",
]

pub const arjun: Puzzle = make_sample()

fn make_sample() -> Puzzle {
  var design = Design("ARJUN")
  for vine, word in vine_words { _ = design.plant(vine, word) }
  puzzle.from_design(design) else panic("the sample breaks a rule")
}
