// SVG paths for the hand and its vines.
import ./hand { Finger, bead_spacing }
import ./pattern { Bead }
import ./point { Point, polar }

// Straight lines from bead to bead.
pub fn line(beads: [Bead]) -> Text { "M" + beads.map(bead => hand.points[bead].svg()).join("L") }

// Where to put a label on the edge of each bead. It goes on the side that's farthest from the other
// beads and labels, which keeps it off the lines between them too.
pub fn label_spots(beads: [Bead]) -> List<Point> {
  var spots = List<Point>()
  for bead in beads {
    here = hand.points[bead]
    var others = hand.layout.neighbors[bead].map(other => hand.points[other])
    others.extend(spots)
    sides = List.filled_by(24, turn => here + polar(24.0, 15.0 * F64(turn)))
    spots.push(sides.max_by(side => room_at(side, others)) else here)
  }

  spots
}

fn room_at(spot: Point, others: [Point]) -> Int {
  others.map(other => spot.distance_to(other).to_int_clamped()).min() else 0
}

// A smooth curve through every point.
pub fn curve(points: [Point]) -> Text {
  last = points.size - 1
  var path = "M{points[0].svg()}"
  for i in 0..last {
    leaving = points[i] + (points[i + 1] - points[max(i - 1, 0)]) / 6.0
    arriving = points[i + 1] - (points[min(i + 2, last)] - points[i]) / 6.0
    path.add("C{leaving.svg()} {arriving.svg()} {points[i + 1].svg()}")
  }

  path
}

// Part of a circle round the middle of the palm, clockwise.
pub fn arc(radius: F64, from: F64, to: F64) -> Text {
  "M{polar(radius, from).svg()}A{radius} {radius} 0 0 1 {polar(radius, to).svg()}"
}

// A row of petals that stand on such an arc.
pub fn scallops(radius: F64, from: F64, to: F64, count: Int) -> Text {
  var path = "M{polar(radius, from).svg()}"
  for i in 1..=count {
    path.add("A1 1 0 0 1 {polar(radius, from + (to - from) * F64(i) / F64(count)).svg()}")
  }

  path
}

// Moves a drawing from the origin to `at`, and turns its top toward `angle`.
pub fn placed(at: Point, angle: F64) -> Text { "translate({at.svg()}) rotate({angle.to_fixed(1)})" }

// How far along a finger its highest bead is.
pub fn vine_length(finger: Finger) -> F64 { F64(finger.bead_count - 1) * bead_spacing }

// The hand's edge runs up from the wrist, round each finger in turn, and back down.
pub const outline: Text = "M-158 470C-152 400 -148 350 -156 300C-168 240 -232 190 -280 112"
  + fingertip(:thumb, "-300 80")
  + "C-280 -62 -256 -34 -244 -34C-228 -34 -226 -90 -229 -170"
  + fingertip(:index, "-232 -220")
  + "C-142 -320 -134 -222 -122 -222C-112 -222 -116 -270 -116 -310"
  + fingertip(:middle, "-116 -360")
  + "C-18 -380 -14 -244 0 -244C12 -244 16 -280 19 -310"
  + fingertip(:ring, "22 -350")
  + "C124 -330 108 -218 122 -216C134 -214 140 -238 147 -262"
  + fingertip(:little, "156 -290")
  + "C250 -270 232 -190 234 -140C238 -70 256 -10 250 60"
  + "C244 160 176 230 158 300C148 350 152 400 158 470Z"

// Goes up a finger's left side, bending by way of `bend`, and over its tip.
fn fingertip(finger: Finger, bend: Str) -> Text {
  half_width = polar(if finger == :thumb { 47.0 } else { 43.0 }, finger.lean + 90.0)
  knuckle = finger.point_at(vine_length(finger) + 34.0)
  tip = finger.point_at(vine_length(finger) + 116.0)
  "Q{bend} {(knuckle - half_width).svg()}"
    + "C{(tip - half_width * 0.9).svg()} {(tip + half_width * 0.9).svg()} {(knuckle + half_width).svg()}"
}
