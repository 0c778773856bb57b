// Designs that several modules' tests share.
import random { Rng }
import ../auntie
import ../code
import ../design { Design }
import ../filling
import ../glowing
import ../hand
import ../hiding
import ../name { Name }
import ../puzzle { Puzzle }

// QUASAR teaches him a letter beside the name, and so saves him a step.
pub const sam = "SAM-SASH-ASSIST-BASALT-SALSA-ASSET-QUASAR-MOSAIC-WASABI-CANVAS-GRASSY-FIESTA-"
  + "SPLASH-BRASS-MESA-PASS-ALIAS-LASSI-ROSARY"

// He can finish this name from either end.
pub const anna = "ANNA-NAAN-BANANA-ANNUAL-NANNY-CANAL-BANYAN-AWNING-AFGHAN-WHINNY-ATTAIN-NUANCE-"
  + "NOTION-NOMAD-ENVY-AFAR-NINJA-AGAIN-TENANT"

// This has three copies, and two of them use the same six beads.
pub const hannah = "HANNAH-SWAN-BANNER-PAWPAW-AMEND-PLAIT-ELATED-CARAFE-BANANA-HYMNAL-HAUNCH-"
  + "REMAIN-ENDEAR-NINTH-CHAP-CAMP-GRAIN-SNAIL-SHADOW"

pub fn read_design(line: Str) -> Design { code.decode(line) else panic("{line} isn't a design") }

pub fn read_puzzle(line: Str) -> Puzzle {
  puzzle.from_design(read_design(line)) else panic("{line} breaks a rule")
}

// The best decoys are full of the name's letters, so hers are the words that a move may clash with.
pub fn aunties_design(name: Name) -> Design {
  var design = auntie.hide(name) else panic("she couldn't hide {name}")
  for vine in 0..hand.vine_count { auntie.plant_top_word(edit design, vine) }
  design
}

const names: List<Name> = ["JO", "SAM", "ANNA", "AARON", "NITIN", "MOHAMMED", "MURALIDHARAN"]

// A name is hidden anywhere, with a good decoy on one vine and random words on the rest.
pub fn random_puzzle(edit rng: Rng) -> Puzzle {
  name = names[rng.below(names.size)]
  path = glowing.random_path(name, edit rng) else panic("no path for {name}")
  var design = hiding.hide_along(Design(name), path) else panic("no words for {name}")
  filling.fill_bare_vines(edit design, edit rng)
  auntie.plant_top_word(edit design, Size(rng.below(hand.vine_count)))
  puzzle.from_design(design) else panic("the design for {name} breaks a rule")
}
