// The parts of the drawing that never change: the hand, and the henna that holds no letters.
import ./hand { Finger, bead_spacing }
import ./point { Point, polar }
import ./shapes { arc, placed, scallops }

pub view Skin() {
  <defs>
    <radialGradient id="skin" gradientUnits="userSpaceOnUse" cx="-10" cy="-20" r="620">
      <stop offset="0" stop-color="#fbe0bd"/>
      <stop offset="0.55" stop-color="#f2c99c"/>
      <stop offset="1" stop-color="#e3ab7a"/>
    </radialGradient>
    <clipPath id="hand"><path d={shapes.outline}/></clipPath>
  </defs>
  <path d={shapes.outline} fill="url(#skin)"/>
  <g clip-path="url(#hand)">
    <path class="shading" d={shapes.outline} stroke-width="26"/>
    <path class="shading" d={shapes.outline} stroke-width="10"/>
  </g>
}

pub view Ornaments() {
  <g class="ornaments" clip-path="url(#hand)">
    for finger in Finger.all {
      <FingerLeaves finger={finger}/>
      <Fingertip finger={finger}/>
    }
    <Flower/>
    for turn in 0..6 {
      <Sprig at={polar(147.0, 66.0 + 60.0 * F64(turn))} angle={48.0 + 60.0 * F64(turn)}/>
    }
    <Border from={56.0} to={148.0} petals={20}/>
    <Border from={212.0} to={244.0} petals={7}/>
    <Border from={268.0} to={304.0} petals={8}/>
    <Cuff/>
  </g>
  <Bangles/>
}

view Leaf(at: Point, angle: F64, size: F64 = 1.0) {
  <g transform="{placed(at, angle)} scale({size})">
    <path class="wash" d="M0 0C-10 -9 -9 -21 0 -32C9 -21 10 -9 0 0Z"/>
    <path d="M0 0V-21"/>
  </g>
}

view Sprig(at: Point, angle: F64) {
  <Leaf at={at} angle={angle - 52.0} size={0.8}/>
  <Leaf at={at} angle={angle + 18.0} size={0.85}/>
}

view FingerLeaves(finger: Finger) {
  for gap in 0..finger.bead_count - 1 {
    stem = finger.point_at((F64(gap) + 0.4) * bead_spacing)
    for side in [-1, 1] {
      at = stem + polar(9.0 * F64(side), finger.lean + 90.0)
      <Leaf at={at} angle={finger.lean + 64.0 * F64(side)}/>
    }
  }
}

// The fingertips are dipped in henna, above a band of petals.
view Fingertip(finger: Finger) {
  <g transform={placed(finger.point_at(shapes.vine_length(finger)), finger.lean)}>
    <path class="solid" d="M-50 -110H50V-44Q0 -58 -50 -44Z"/>
    <path d="M-50 -38Q0 -52 50 -38"/>
    <path
      class="wash"
      d="M-45 -39a7.5 9 0 0 0 15 -3a7.5 9 0 0 0 15 -2a7.5 9 0 0 0 15 -1a7.5 9 0 0 0 15 1a7.5 9 0 0 0 15 2a7.5 9 0 0 0 15 3"
    />
  </g>
}

view Flower() {
  for petal in 0..12 {
    angle = 30.0 * F64(petal)
    <Leaf at={polar(7.0, angle)} angle={angle} size={if petal % 2 == 0 { 0.62 } else { 0.85 }}/>
  }
  <circle class="solid" r="7"/>
}

view Border(from: F64, to: F64, petals: Int) {
  <path d={arc(223.0, from, to)}/>
  <path d={scallops(223.0, from, to, petals)}/>
  <path class="dotted" d={arc(239.0, from, to)}/>
}

view Cuff() {
  <path d={arc(320.0, 145.0, 215.0)} stroke-width="4"/>
  <path d={arc(327.0, 145.0, 215.0)}/>
  <path d={scallops(327.0, 147.0, 213.0, 15)}/>
  for gap in 0..14 {
    angle = 151.4 + 4.4 * F64(gap)
    <Leaf at={polar(337.0, angle)} angle={angle} size={if gap % 2 == 0 { 0.75 } else { 0.5 }}/>
  }
}

view Bangles() {
  <g class="bangles">
    for i in 0..5 {
      <path class={if i % 2 == 0 { "gold" } else { "red" }} d="M-160 {366 + i * 15}q160 52 320 0"/>
    }
    <path class="gems" d="M-160 396q160 52 320 0"/>
  </g>
}
