// The pattern on the bride's hand. Six vines swirl out from the middle of the palm, five more ring
// them, and the rest branch off to the fingers and the wrist. The middle of the palm is at (0, 0).
import ./pattern { Bead, Pattern, Touch, Vine }
import ./point { Point, polar }

pub const ring_radius = 200.0
pub const bead_spacing = 47.0

// Beads on different vines touch if they're at least this close.
const touching_distance = 63.0

// A finger's vine leaves the ring at the angle `root`, and then heads off at the angle `lean`.
pub table Finger | label: Str      | root: F64 | lean: F64 | bead_count: Size {
  thumb          | "Thumb"         | -105.0    | -44.0     | 4
  index          | "Index finger"  | -45.0     | -9.0      | 6
  middle         | "Middle finger" | -15.0     | -1.0      | 6
  ring           | "Ring finger"   | 15.0      | 6.0       | 5
  little         | "Little finger" | 45.0      | 15.0      | 5
}

// The point that's `distance` along a finger from its lowest bead.
pub fn Finger.point_at(self, distance: F64) -> Point {
  polar(ring_radius + 46.0, @root) + polar(distance, @lean)
}

pub data Curve { label: Text, points: List<Point> }

pub const curves: List<Curve> = finger_curves() + swirl_curves() + ring_curves() + wrist_curves()
pub const vine_count: Size = curves.size
pub const points: List<Point> = curves.flat_map(curve => curve.points)
pub const layout: Pattern = Pattern(curves.map(curve => curve.points.size), find_touches())

fn finger_curves() -> List<Curve> {
  Finger.all.map(finger => Curve {
    label: finger.label,
    points: List
      .filled_by(finger.bead_count, i => finger.point_at(F64(i) * bead_spacing))
      .reversed(),
  })
}

// The radius and angle of each bead in a swirl, which are spaced so that six swirls nest evenly.
const swirl = [
  (50.0, 0.0), (83.0, 27.0), (104.0, 52.0), (126.0, 72.0), (144.0, 90.0), (152.0, 107.0),
]

fn swirl_curves() -> List<Curve> {
  List.filled_by(6, turn => Curve {
    label: "Swirl {turn + 1}",
    points: in_reading_order(
      swirl.map(((radius, angle)) => polar(radius, angle + 60.0 * F64(turn - 1)))
    ),
  })
}

fn ring_curves() -> List<Curve> {
  [
    arc("Top of the ring", ring_radius, -37.5, 15.0, 6),
    arc("Right of the ring", ring_radius, 52.5, 15.0, 5),
    arc("Lower right of the ring", ring_radius, 127.5, 15.0, 4),
    arc("Lower left of the ring", ring_radius, 187.5, 15.0, 4),
    arc("Left of the ring", ring_radius, 247.5, 15.0, 5),
  ]
}

fn wrist_curves() -> List<Curve> {
  [arc("Upper wrist", 249.0, 157.0, 11.5, 5), arc("Lower wrist", 295.0, 156.0, 9.6, 6)]
}

fn arc(label: Str, radius: F64, first_angle: F64, gap: F64, bead_count: Size) -> Curve {
  around = List.filled_by(bead_count, i => polar(radius, first_angle + F64(i) * gap))
  Curve { label, points: in_reading_order(around) }
}

// A word is easiest to read if it runs rightward or downward.
fn in_reading_order(along: [Point]) -> List<Point> {
  run = along[along.size - 1] - along[0]
  if run.x + run.y >= 0.0 { along.list() } else { along.reversed() }
}

fn find_touches() -> List<Touch> {
  untouched = Pattern(curves.map(curve => curve.points.size), [])
  var touches = List<Touch>()
  for to in 0..points.size {
    for from in 0..to {
      is_close = points[from].distance_to(points[to]) <= touching_distance
      if is_close and untouched.vine_of[from] != untouched.vine_of[to] {
        touches.push(Touch { from, to })
      }
    }
  }

  touches
}

pub fn length_of(vine: Vine) -> Size { curves[vine].points.size }

// Each vine's first bead, and then the number of beads.
pub const first_beads: List<Int> =
  List.filled_by(vine_count + 1, vine => { curves[..vine].sum(curve => curve.points.size) })

// A vine has one bead for each point of its curve, and they follow on from the last vine's.
pub proof fn vine_is_one_run(vine: Vine) {
  require vine < vine_count
  claim first_beads[vine + 1] == first_beads[vine] + length_of(vine)
  claim every bead, owner in layout.vine_of {
    (owner == vine) == (first_beads[vine] <= bead < first_beads[vine + 1])
  }

  claim layout.beads_of(vine).size == length_of(vine)
  claim every position, bead in layout.beads_of(vine) { bead == first_beads[vine] + position }

  spec beads = layout.beads_of(vine)
  spec first = first_beads[vine]
  spec end = first_beads[vine + 1]
  prove 0 <= first < end <= layout.vine_of.size
  prove every bead, owner in layout.vine_of { (owner == vine) == (first <= bead < end) }
  prove beads.has(Bead(first)) and beads.has(Bead(end - 1))
}

// The groom always starts once from each fingertip, and once from the wrist.
pub data Start { label: Text, round: List<Bead> }

pub const starts: List<Start> = List.filled_by(Finger.all.size, vine => Start {
  label: curves[vine].label,
  round: round_from(vine),
}) + [Start { label: "Wrist", round: round_from(vine_count - 1) }]

// The rounds begin on different vines, and none of them leaves a bead out.
pub proof fn rounds_are_fair() {
  claim every later in 0..starts.size {
    every earlier in 0..later {
      layout.vine_of[starts[earlier].round[0]] != layout.vine_of[starts[later].round[0]]
    }
  }

  claim every start in starts {
    every bead in 0..layout.bead_count() { start.round.has(Bead(bead)) }
  }
}

pub proof fn rounds_have_no_repeats() {
  claim every start in starts {
    every later in 0..start.round.size {
      every earlier in 0..later { start.round[earlier] != start.round[later] }
    }
  }
}

// He reads a whole vine, and then moves to the nearest end of one that he hasn't read.
fn round_from(first: Vine) -> List<Bead> {
  var round = layout.beads_of(first)
  loop {
    here = points[round[round.size - 1]]
    unread = List
      .filled_by(vine_count, vine => layout.beads_of(vine))
      .filter(beads => not round.has(beads[0]))
      .flat_map(beads => [beads, beads.reversed()])
    nearest =
      unread.min_by(beads => here.distance_to(points[beads[0]]).to_int_clamped()) else return round
    round.extend(nearest)
  }
}

// What a screen reader calls a bead, such as "Thumb, bead 2".
pub fn bead_label(bead: Bead) -> Text {
  vine = layout.vine_of[bead]
  "{curves[vine].label}, bead {bead - layout.beads_of(vine)[0] + 1}"
}
