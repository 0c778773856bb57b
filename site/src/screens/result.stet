// What the player is told once the groom has finished.
import icons { Icon }
import ../puzzle { Puzzle }
import ../records
import ../studio

pub view Result(puzzle: Puzzle) {
  live score = puzzle.score()

  <div class="result">
    <Record name={puzzle.design.name} score={@score}/>
  </div>
}

view Record(name: Str, score: Int) {
  live best = records.best_for(name)

  <p class="record">
    <Icon name={icons.trophy}/>
    if @best is some(best) and best.score() > score {
      <span>
        "Your best for {name} is {best.score().with_commas()}. "
        <button class="link" on.click={studio.open(best.design)}>"Bring it back"</button>
      </span>
    } else {
      <span>"That’s your best for {name}."</span>
    }
  </p>
}
