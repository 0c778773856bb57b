// What the hand shows, as plain data.
import ./costs { VineCost }
import ./design { Design }
import ./groom { Step }
import ./name { Name }
import ./pattern { Bead, Vine }
import ./puzzle { Puzzle }
import ./replay
import ./shade { Shade }
import ./trails { Trail, blank }
import ./verdict { is_same_path }

pub type Mark =
  | bare     // Its vine has no word.
  | offered  // It's bare, and could take the name's next letter.
  | plain
  | unread       // The groom hasn't inspected it.
  | name         // It's on the name's path.
  | repeat       // It's on one of several copies of the name.
  | picked_copy  // It's on the one of those that's picked out.
  | decoy        // It's on a false start.
  | opening      // A detour began on it.
  | detour       // He stepped to it on a detour.

pub data Line { trail: Trail, mark: Mark }

pub data Picture {
  letters: List<u8>,
  marks: List<Mark>,
  lines: List<Line> = [],
  // This runs from 0, for fresh henna, toward 1.
  stain: F64 = 0.0,
  // There's one for each vine, in the report, and otherwise none.
  vine_shades: List<Shade> = [],
}

// The design as a guest sees it, with nothing pointed out.
pub fn unmarked(design: Design) -> Picture {
  claim result.letters == design.letters() and result.lines.is_empty()
  claim result.marks.size == result.letters.size
  claim every bead, mark in result.marks {
    mark == if result.letters[bead] == blank { :bare } else { :plain }
  }

  letters = design.letters()
  Picture { letters, marks: letters.map(letter => if letter == blank { :bare } else { :plain }) }
}

// The design as its maker sees it, with each copy of the name and each false start.
pub fn annotated(design: Design) -> Picture {
  claim result.letters == design.letters() and result.marks.size == result.letters.size

  // Every copy is drawn and marked from end to end, as a repeat if there's more than one.
  spec copy_mark = if design.verdict() is :repeated(_) { Mark.repeat } else { Mark.name }
  claim every path: Trail {
    if design.has_copy(path) {
      (every bead in path { result.marks[bead] == copy_mark })
        and any line in result.lines { line.mark == copy_mark and is_same_path(path, line.trail) }
    }
  }

  // So is every false start, apart from its beads that a copy uses too.
  claim every trail: Trail {
    if design.has_false_start(trail) {
      every bead in trail {
        result.marks[bead] == :decoy or result.marks[bead] == copy_mark
      }
    }
  }

  // Nothing else is pointed out.
  claim every bead, mark in result.marks {
    match mark {
      :name | :repeat => any path: Trail { design.has_copy(path) and path.has(bead) }
      :decoy => any trail: Trail { design.has_false_start(trail) and trail.has(bead) }
      else => mark == unmarked(design).marks[bead]
    }
  }

  claim every line in result.lines {
    if line.mark == :decoy {
      design.has_false_start(line.trail)
    } else {
      line.mark == copy_mark and design.has_copy(line.trail)
    }
  }

  var picture = unmarked(design)
  picture.draw_each(design.false_starts(), :decoy)
  copies = design.verdict().copies()
  picture.draw_each(copies, if copies.size == 1 { :name } else { :repeat })
  prove every path in copies { picture.lines.has(Line { trail: path, mark: copy_mark }) }
  prove every path in copies {
    any line in picture.lines { line.mark == copy_mark and line.trail == path }
  }

  picture
}

// Picks out one of several copies. A path that isn't one of them changes nothing.
pub fn Picture.with_copy_picked(self, path: Trail) -> Picture {
  spec is_a_copy = @lines.has(Line { trail: path, mark: :repeat })
  claim result.letters == @letters and result.marks.size == @marks.size
  claim every bead, mark in result.marks {
    mark == if is_a_copy and path.has(bead) { Mark.picked_copy } else { @marks[bead] }
  }

  // Every other line is still drawn.
  claim every line in @lines { line.trail == path or result.lines.has(line) }

  var picture = copy self
  if @lines.has(Line { trail: path, mark: :repeat }) {
    picture.lines.retain(line => line.trail != path)
    picture.draw(path, :picked_copy)
  }

  picture
}

pub fn Picture.picked_copy(self) -> Trail? {
  @lines.first_where(line => line.mark == :picked_copy)?.trail
}

// A bare hand with the start of the name on it.
pub fn sketch(name: Name, path: [Bead], offered: [Bead]) -> Picture {
  var picture = unmarked(Design(name))
  for i, bead in path { picture.letters[bead] = name[i] }
  for bead in offered { picture.marks[bead] = :offered }
  picture.draw(path, :name)
  picture
}

// What the groom knows after these steps of one search. He has taken `played` steps in all.
pub fn searching(puzzle: Puzzle, steps: [Step], played: Size) -> Picture {
  claim result.letters == puzzle.design.letters() and result.marks.size == result.letters.size
  claim every bead, mark in result.marks {
    (mark != :unread)
      == (steps.any(step => step.bead == bead) or steps.last()?.trail.has(bead) == true)
  }

  var picture = Picture { ..unmarked(puzzle.design), stain: replay.stain(played) }
  picture.marks.fill(:unread)
  for step in steps { picture.marks[step.bead] = :plain }
  if steps.last() is some(step) {
    picture.draw(step.trail, if step.trail.size == puzzle.path.size { :name } else { :decoy })
  }

  picture
}

// The trail that a person has traced so far.
pub fn traced(puzzle: Puzzle, trail: [Bead], played: Size) -> Picture {
  var picture = Picture { ..unmarked(puzzle.design), stain: replay.stain(played) }
  picture.draw(trail, :decoy)
  picture
}

// The stain that all his searching has left.
pub fn searched(puzzle: Puzzle, played: Size) -> Picture {
  claim result.letters == puzzle.design.letters() and result.marks.size == result.letters.size
  claim every bead, mark in result.marks { (mark == :name) == puzzle.path.has(bead) }

  var picture = Picture { ..unmarked(puzzle.design), stain: replay.stain(played) }
  picture.draw(puzzle.path, :name)
  picture
}

// Each vine is shaded by its cost. If one is picked, its detours are marked in place of the name.
pub fn reported(puzzle: Puzzle, by_vine: [VineCost], picked: Vine?) -> Picture {
  claim result.letters == puzzle.design.letters() and result.marks.size == result.letters.size
  claim if picked is some(vine) {
    result.lines.is_empty() and every bead, mark in result.marks {
      mark
        == if by_vine[vine].detours.any(detour => detour.start == bead) {
          Mark.opening
        } else if by_vine[vine].detours.any(detour => detour.beads.has(bead)) {
          Mark.detour
        } else {
          unmarked(puzzle.design).marks[bead]
        }
    }
  }

  highest = by_vine.map(row => row.cost).max() else 0
  vine_shades = by_vine.map(row => shade.for_cost(row.cost, highest))
  var picture = Picture { ..unmarked(puzzle.design), vine_shades }
  if picked is some(vine) {
    detours = by_vine[vine].detours
    for bead, edit mark in picture.marks {
      if detours.any(detour => detour.start == bead) {
        mark = :opening
      } else if detours.any(detour => detour.beads.has(bead)) {
        mark = :detour
      }
    }
  } else {
    picture.draw(puzzle.path, :name)
  }

  picture
}

// Draws a trail over whatever is there.
pub fn Picture.draw(edit self, trail: [Bead], mark: Mark) {
  claim identical(self, Picture { ..old self, marks: @marks, lines: @lines })
  claim @marks.size == old @marks.size
  claim every bead, shown in @marks {
    shown == if trail.has(bead) { mark } else { (old @marks)[bead] }
  }

  claim every line: Line {
    @lines.has(line)
      == ((old @lines).has(line) or (trail.size > 1 and line.trail == trail and line.mark == mark))
  }

  for bead in trail { @marks[bead] = mark }
  if trail.size > 1 { @lines.push(Line { trail, mark }) }
}

fn Picture.draw_each(edit self, all: [Trail], mark: Mark) {
  claim identical(self, Picture { ..old self, marks: @marks, lines: @lines })
  claim @marks.size == old @marks.size
  claim every bead, shown in @marks {
    shown == if all.any(trail => trail.has(bead)) { mark } else { (old @marks)[bead] }
  }

  claim every line: Line {
    @lines.has(line)
      == ((old @lines).has(line)
        or (line.trail.size > 1 and all.has(line.trail) and line.mark == mark))
  }

  for trail in all { @draw(trail, mark) }
}
