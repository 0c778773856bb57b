import random
import ./board { Board }
import ./design { Design }
import ./hiding
import ./picture

fn sample() -> Design {
  var rng = random.new(3)
  route = hiding.random_route("ARJUN", edit rng) else panic("ARJUN can be hidden")
  var design = hiding.hide_along(Design("ARJUN"), route) else panic("the route has words")
  hiding.fill_bare_vines(edit design, edit rng)
  design
}

view Page() {
  <main class="screen">
    <Board picture={picture.annotated(sample())}></Board>
    <section class="panel"><h1>"Hidden in the Henna"</h1></section>
  </main>
}
