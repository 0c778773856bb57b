// A rival, whose score gives the player something to aim for. Auntie hides the name somewhere, and
// then goes once round the hand, taking the word at the top of each vine's list.
import random
import ./choices
import ./design { Design }
import ./glowing
import ./hiding
import ./name { Name }
import ./pattern { Vine }

// She always picks the same place for the same name, so the target doesn't move.
pub fn hide(name: Name) -> Design? {
  claim if result is some(design) { design.has_no_dropped_word() }

  var rng = random.new(name.bytes.sum(letter => Int(letter)))
  hiding.hide_along(Design(name), try glowing.random_path(name, edit rng))
}

pub fn plant_top_word(edit design: Design, vine: Vine) {
  claim design.adds_no_dropped_word(old design)

  if choices.ranked(design, vine).first() is some(top) { _ = design.plant(vine, top.word) }
}
