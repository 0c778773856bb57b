// A person's own search for the name, one tap at a time.
import ./hand
import ./pattern { Bead }
import ./trails { Trail, spells }

pub type Miss = wrong_letter | out_of_reach

// Traces one more letter, backs up to a bead that's already traced, or starts over on a first
// letter. Any other tap fails, and leaves the trail as it was.
pub fn tap(letters: [u8], name: [u8], trail: [Bead], bead: Bead) -> Trail fails Miss {
  require trail.size < name.size and bead < letters.size
  claim if succeeds and spells(hand.layout, letters, trail, name[..trail.size]) {
    result.size <= name.size and spells(hand.layout, letters, result, name[..result.size])
  }

  // A tap that would carry the name on is never refused.
  claim if spells(hand.layout, letters, trail + [bead], name[..trail.size + 1]) {
    succeeds and result == trail + [bead]
  }

  if trail.find(bead) is some(at) {
    return trail[..if at == trail.size - 1 { at } else { at + 1 }]
  }

  is_wanted = letters[bead] == name[trail.size]
  if is_wanted and trail.last() is some(head) and hand.layout.joins(head, bead) {
    return trail + [bead]
  }

  if letters[bead] == name[0] { return [bead] }
  fail if is_wanted { Miss.out_of_reach } else { Miss.wrong_letter }
}
