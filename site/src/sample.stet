// The finished design on the first screen.
import random
import ./design { Design }
import ./hiding

pub const arjun: Design = make_sample()

fn make_sample() -> Design {
  var rng = random.new(3)
  route = hiding.random_route("ARJUN", edit rng) else panic("ARJUN can be hidden")
  var design = hiding.hide_along(Design("ARJUN"), route) else panic("the route has words")
  hiding.fill_bare_vines(edit design, edit rng)
  design
}
