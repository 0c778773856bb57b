// The screen on which the player fills the vines with words.
import ../board { Board }
import ../design { Design }
import ../picture
import ../studio

pub view Designing(design: Design) {
  <Board picture={picture.annotated(design)}></Board>
  <section class="panel">
    <p class="eyebrow">"Step 2 of 3"</p>
    <h1>"Plant the decoys"</h1>
    <div class="row">
      <button on.click={studio.show(:tracing)}>"Move the name"</button>
      <button on.click={studio.show(:welcome)}>"Another name"</button>
    </div>
  </section>
}
