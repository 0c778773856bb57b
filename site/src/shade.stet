// How strongly a part of the hand is drawn, to show a figure at a glance. Each shade is both darker
// and larger than the one before.
pub type Shade = faint | light | deep | darkest

// A vine that cost him nothing is faint. The rest go by thirds of the highest cost.
pub fn for_cost(cost: Int, highest: Int) -> Shade {
  if cost <= 0 { return :faint }
  if 3 * cost <= highest { :light } else if 3 * cost <= 2 * highest { :deep } else { :darkest }
}

expect [-1, 0, 1, 27, 28, 54, 55, 81].map(cost => for_cost(cost, 81))
  == [:faint, :faint, :light, :light, :deep, :deep, :darkest, :darkest]

expect for_cost(0, 0) == :faint and for_cost(1, 1) == :darkest

// This goes by how many beads he reads before one, which on the hand is from 145 to 436.
pub table for_lateness(beads_before: Int) -> Shade {
  ..=199    => :faint
  200..=279 => :light
  280..=359 => :deep
  else      => :darkest
}

pub table describe_lateness(shade: Shade) -> (Str, Str) {
  :faint   => ("Earliest", "under 200")
  :light   => ("Early", "200–279")
  :deep    => ("Late", "280–359")
  :darkest => ("Latest", "360 and up")
}

expect [145, 199, 200, 279, 280, 359, 360, 436].map(for_lateness)
  == [:faint, :faint, :light, :light, :deep, :deep, :darkest, :darkest]
