// What the hand shows, as plain data.
import ./design { Design }
import ./groom { Step }
import ./name { Name }
import ./pattern { Bead }
import ./puzzle { Puzzle }
import ./replay
import ./trails { Trail, blank }

pub type Mark =
  | bare     // Its vine has no word.
  | offered  // It's bare, and could take the name's next letter.
  | plain
  | unread  // The groom hasn't inspected it.
  | name    // It's on the name's path.
  | repeat  // It's on one of several copies of the name.
  | decoy   // It's on a false start.

pub data Line { trail: Trail, mark: Mark }

// `stain` runs from 0, for fresh henna, toward 1.
pub data Picture { letters: List<u8>, marks: List<Mark>, lines: List<Line> = [], stain: F64 = 0.0 }

// The design as a guest sees it, with nothing pointed out.
pub fn unmarked(design: Design) -> Picture {
  letters = design.letters()
  Picture { letters, marks: letters.map(letter => if letter == blank { :bare } else { :plain }) }
}

// The design as its maker sees it, with each copy of the name and each false start.
pub fn annotated(design: Design) -> Picture {
  var picture = unmarked(design)
  for trail in design.false_starts() { picture.draw(trail, :decoy) }
  copies = design.verdict().copies()
  for path in copies {
    picture.draw(path, if copies.size == 1 { :name } else { :repeat })
  }

  picture
}

// A bare hand with the start of the name on it.
pub fn sketch(name: Name, route: [Bead], offered: [Bead]) -> Picture {
  var picture = unmarked(Design(name))
  for i, bead in route { picture.letters[bead] = name[i] }
  for bead in offered { picture.marks[bead] = :offered }
  picture.draw(route, :name)
  picture
}

// What the groom knows after these steps of one search. He has taken `played` steps in all.
pub fn searching(puzzle: Puzzle, steps: [Step], played: Size) -> Picture {
  var picture = Picture { ..unmarked(puzzle.design), stain: replay.stain(played) }
  picture.marks.fill(:unread)
  for step in steps { picture.marks[step.bead] = :plain }
  if steps.last() is some(step) {
    picture.draw(step.trail, if step.trail.size == puzzle.path.size { :name } else { :decoy })
  }

  picture
}

// The trail that a person has traced so far.
pub fn traced(puzzle: Puzzle, trail: [Bead], played: Size) -> Picture {
  var picture = Picture { ..unmarked(puzzle.design), stain: replay.stain(played) }
  picture.draw(trail, :decoy)
  picture
}

// The stain that all his searching has left.
pub fn searched(puzzle: Puzzle, played: Size) -> Picture {
  var picture = Picture { ..unmarked(puzzle.design), stain: replay.stain(played) }
  picture.draw(puzzle.path, :name)
  picture
}

// Draws a trail over whatever is there.
pub fn Picture.draw(edit self, trail: [Bead], mark: Mark) {
  for bead in trail { @marks[bead] = mark }
  if trail.size > 1 { @lines.push(Line { trail, mark }) }
}
