// How strongly a part of the hand is drawn, to show a figure at a glance. Each shade is both darker
// and larger than the one before.
pub type Shade = faint | light | deep | darkest

// A vine that cost him nothing is faint. The rest go by thirds of the highest cost.
pub fn for_cost(cost: Int, highest: Int) -> Shade {
  if cost <= 0 { return :faint }
  if 3 * cost <= highest { :light } else if 3 * cost <= 2 * highest { :deep } else { :darkest }
}

expect [-1, 0, 1, 27, 28, 54, 55, 81].map(cost => for_cost(cost, 81))
  == [:faint, :faint, :light, :light, :deep, :deep, :darkest, :darkest]

expect for_cost(0, 0) == :faint and for_cost(1, 1) == :darkest
