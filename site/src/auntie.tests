import ./filling
import ./hand
import ./puzzle

test "Auntie finishes a fair design, which beats filling the same hiding place at random" {
  name: Name = each("SAM", "ANNA", "MOHAMMED")
  var hers = hide(name) else panic("she couldn't hide {name}")
  var at_random = copy hers, rng = random.new(1)
  filling.fill_bare_vines(edit at_random, edit rng)
  for vine in 0..hand.vine_count { plant_top_word(edit hers, vine) }
  expect score_of(hers) > score_of(at_random)
}

fn score_of(design: Design) -> Int {
  puzzle.from_design(design)?.score() else panic("the design breaks a rule")
}
