// The kittens. Each is drawn with its front paws at the origin, and kittens.css poses it.
import ../game { Hop }
import ../pitch
import ../players { Kitten }
import ./layout { Layout, keys_top }
import ./scene { Pose }

pub view Cat(kitten: Kitten, pose: Pose) {
  <g
    class="cat by-{kitten.name} is-{pose.stance.name}"
    transform="translate({pose.x.to_fixed(1)} {pose.y.to_fixed(1)}) rotate({pose.tilt.to_fixed(1)} 0 -45)"
    style.--heading={pose.heading}
  >
    <g class="whole">
      <g class="rump">
        <path class="tail" d="M 18 -12 C 50 -6 56 -34 43 -56"/>
        if pose.stance == :crouching {
          <ellipse class="shade" cy="-16" rx="29" ry="29"/>
        } else {
          for x in [-19, 19] {
            <ellipse class="shade" cx={x} cy="-17" rx="15" ry="16"/>
            <ellipse class="white" cx={F64(x) * 1.4} cy="-5" rx="9" ry="5"/>
          }
        }
      </g>
      <g class="chest">
        <path class="fur" d="M -22 -6 C -28 -34 -18 -60 0 -60 C 18 -60 28 -34 22 -6 Z"/>
        <ellipse class="white" cy="-39" rx="12" ry="16"/>
        <path class="line" d="M 0 -22 v 16 M -15 -24 v 17 M 15 -24 v 17"/>
      </g>
      <ellipse class="white paw" cx="-8" cy="-3" rx="8" ry="6"/>
      <ellipse class="white paw" cx="8" cy="-3" rx="8" ry="6"/>
      <g class="head"><Head/></g>
    </g>
    if pose.stance == :asleep { <text class="snore" x="10" y="-80">"z Z"</text> }
  </g>
}

view Head() {
  for side in [-1, 1] {
    <g transform="scale({side} 1)">
      <g class="ear">
        <path class="fur" d="M 6 -23 Q 18 -41 29 -42 Q 35 -28 30 -9 Z"/>
        <path class="pink" d="M 14 -23 Q 21 -33 26 -34 Q 29 -26 27 -16 Z"/>
      </g>
    </g>
  }
  <ellipse class="fur" rx="34" ry="27"/>
  <path
    class="stripes"
    d="M 0 -25 v 10 M -8 -24 l 1 7 M 8 -24 l -1 7 M -33 -2 l 6 1 M 33 -2 l -6 1"
  />
  <g class="face">
    <ellipse class="white" cy="13" rx="14" ry="11"/>
    for side in [-1, 1] {
      <g transform="translate({side * 14} -1)">
        <g class="eye">
          <circle class="iris" r="8"/>
          <ellipse class="pupil" rx="6.5" ry="6.8"/>
          <circle class="white" cx="-2" cy="-3" r="2.2"/>
        </g>
        <path class="lid" d="M -6 2 Q 0 -6 6 2"/>
      </g>
      <path class="whiskers" transform="scale({side} 1)" d="M 18 11 l 25 -4 M 18 15 l 24 4"/>
    }
    <path class="pink" d="M -4 7 h 8 l -4 5 Z"/>
    <path class="mouth" d="M -7 14 q 4 5 7 -2 q 3 7 7 2"/>
  </g>
}

// A paw print on the key that a crouching kitten has its eye on, and the way there. If the key
// `is_named`, the print goes further back to leave room.
pub view Target(layout: Layout, hop: Hop, from: F64, is_named: Bool) {
  x = layout.x(hop.key)
  (left, right) = layout.key_edges(hop.key)

  (top, length) = if pitch.is_black(hop.key) { (3.0, 65.0) } else { (71.0, 38.0) }
  (print_x, print_y) = if is_named {
    (x, 26.0)
  } else {
    ((left + right) / 2.0, top + length - 18.0)
  }

  <g class="target by-{hop.kitten.name}" data-note={hop.key}>
    <path
      class="trail"
      d="M {from} {keys_top - 30.0} Q {(from + x) / 2.0} {keys_top - 170.0} {x} {keys_top - 8.0}"
    />
    <rect x={left + 1.0} y={keys_top + top} width={right - left - 2.0} height={length} rx="4"/>
    <g transform="translate({print_x} {keys_top + print_y}) scale({min(1.0, layout.column / 24.0)})">
      <PawPrint/>
    </g>
  </g>
}

// It fits in a square of 24 around the origin.
pub view PawPrint() {
  <path d="M 0 -1 C 5 -1 9 6 6 9 C 4 11 2 9 0 9 S -4 11 -6 9 C -9 6 -5 -1 0 -1 Z"/>
  for side in [-1, 1] {
    <ellipse cx={F64(side) * 8.5} cy="-1.5" rx="2.6" ry="3.4"/>
    <ellipse cx={F64(side) * 3.4} cy="-7" rx="2.6" ry="3.4"/>
  }
}
