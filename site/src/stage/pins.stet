// The voices, each of which is a pin on a rail.
import ../pitch { Note }
import ../players { Voice }
import ./layout { Layout, keys_top, pin_lift, pin_radius, rail_y }

// A voice's rail, and the string of the note that it's sounding.
pub view Rail(layout: Layout, voice: Voice, note: Note?) {
  y = rail_y(voice)

  <g class="rail by-{voice.name}">
    <line class="track" x1={layout.x(voice.lowest)} x2={layout.x(voice.highest)} y1={y} y2={y}/>
    for stop in voice.notes() { <circle class="stop" cx={layout.x(stop)} cy={y} r="4"/> }
    if note is some(sounding) {
      <g class="sounding" data-note={sounding} style.translate="{layout.x(sounding)}px {y}px">
        <line y2={keys_top - y}/>
        <circle r="7"/>
      </g>
    }
    if voice == :cello {
      <text x={layout.x(voice.highest) + 30.0} y={y + 6.0}>{voice.title}</text>
    } else {
      <text x={layout.x(voice.lowest) - 30.0} y={y + 6.0} text-anchor="end">{voice.title}</text>
    }
  </g>
}

// `children` are drawn around the middle of the pin's head.
pub view Pin(layout: Layout, voice: Voice, note: Note, is_silent: Bool, children: view()) {
  <g
    class="pin by-{voice.name}"
    class.silent={is_silent}
    data-note={note}
    style.translate="{layout.x(note)}px {rail_y(voice)}px"
  >
    <g transform="translate(0 {-pin_lift})">
      <g class="head">
        <path class="point" d="M -11 19 L 0 35 L 11 19 Z"/>
        <circle class="face" r={pin_radius}/>
        <Instrument voice={voice}/>
      </g>
      children()
    </g>
  </g>
}

// Each instrument fits in a circle of radius 20 around the origin.
pub view Instrument(voice: Voice) {
  <g class="instrument">
    match voice {
      :clarinet => <g transform="rotate(35)">
        <path d="M -1 -20 h 2 l 2 7 v 22 q 0 5 4 9 h -14 q 4 -4 4 -9 v -22 Z"/>
        <path class="detail" d="M -3 -11 h 6 M -3 10 h 6 M 0 -6 v 0.1 M 0 -1.5 v 0.1 M 0 3 v 0.1"/>
      </g>
      :horn => <g>
        <circle class="tube" cx="-3" cy="1" r="10"/>
        <path class="tube" d="M -7 -3 v 7 M -3 -4 v 9 M 1 -3 v 7 M -4 -9 h -11" stroke-width="2"/>
        <path d="M -3 9 q 11 0 14 -13 l 8 14 q -10 -2 -22 3 Z"/>
      </g>
      :cello => <g transform="rotate(20)">
        <path d="M 0 -8 c 8 0 9 6 5 9 q -1 2 1 3 c 6 4 4 12 -6 12 s -12 -8 -6 -12 q 2 -1 1 -3 c -4 -3 -3 -9 5 -9 Z"/>
        <path class="tube" d="M 0 -19 v 12 M -2.5 -17 h 5 M 0 16 v 4" stroke-width="2.2"/>
        <path class="detail" d="M 0 -5 v 16 M -3 7 h 6" stroke-width="1.2"/>
      </g>
    }
  </g>
}
