// The marks that show a clash, its debt and the ways to settle it.
import ../forecast { Forecast }
import ../game { Grant }
import ../pitch { Note }
import ../players { Clash, Voice }
import ../wish { Sign }
import ./emblems
import ./layout { Layout, keys_top, pin_radius, rail_y }

// A crimped red thread between two notes that clash, labeled with their distance in semitones.
pub view Snag(layout: Layout, clash: Clash) {
  (x, y) = (layout.x(clash.note), rail_y(clash.voice))
  dx = layout.x(clash.other_note) - x
  dy = (if clash.other is :voice(other) { rail_y(other) } else { keys_top - 70.0 }) - y

  <g class="snag" transform="translate({x} {y})">
    <polyline points={zigzag(dx, dy)}/>
    <circle cx={dx * 0.42} cy={dy * 0.42} r="12"/>
    <text x={dx * 0.42} y={dy * 0.42 + 5.0}>"{clash.semitones()}"</text>
  </g>
}

fn zigzag(dx: F64, dy: F64) -> Text {
  length = (dx * dx + dy * dy).sqrt()
  bends = (length / 9.0).to_int_clamped(2, 200)
  var points = "0,0"
  for bend in 1..bends {
    along = F64(bend) / F64(bends)
    across = (if bend % 2 == 0 { 4.0 } else { -4.0 }) / length
    points.add(" {(dx * along - dy * across).to_fixed(1)},{(dy * along + dx * across).to_fixed(1)}")
  }

  "{points} {dx},{dy}"
}

// A ring round a pin's head, which runs down with its debt. Times are in milliseconds.
pub view Timer(time_left: Int, whole_time: Int, side: F64) {
  percent = 100.0 * F64(time_left) / F64(whole_time)

  <g class="timer" class.urgent={time_left < 1500}>
    <circle class="spent" r={pin_radius + 6.0}/>
    <circle
      class="left"
      r={pin_radius + 6.0}
      pathLength="100"
      stroke-dasharray="{percent.to_fixed(1)} 100"
      transform="rotate(-90)"
    />
    <Label words="{time_left.ceil_div(1000)}" width={22.0} side={side}/>
  </g>
}

const label_gap = pin_radius + 11.0
const widest_label = 52.0

// It's 1 for a pin's right, or -1 for its left, where a label on the right could be cut off.
pub fn label_side(layout: Layout, note: Note) -> F64 {
  if layout.x(note) + label_gap + widest_label <= layout.width() { 1.0 } else { -1.0 }
}

// Words beside a pin's head, on a plate that hides any clash line behind them.
view Label(words: Str, width: F64, side: F64) {
  x = side * (label_gap + width / 2.0)

  <rect class="plate" x={x - width / 2.0} y="-15" width={width} height="28" rx="8"/>
  <text x={x} y="7">{words}</text>
}

// The kitten is about to land on a key that clashes with this pin.
pub view Warning() {
  <g class="threat" transform="translate({pin_radius} {4.0 - pin_radius})">
    <circle r="11"/>
    <text y="6">"!"</text>
  </g>
}

pub view Soured(side: F64) {
  <g class="soured"><Label words="sour" width={widest_label} side={side}/></g>
}

pub view WayOut(layout: Layout, voice: Voice, note: Note) {
  <g
    class="way-out by-{voice.name}"
    data-note={note}
    transform="translate({layout.x(note)} {rail_y(voice)})"
  >
    <g transform="scale({min(1.0, layout.column / 20.0)})">
      <circle r="12"/>
      <path d="M -5.5 0 l 4 4 l 7 -8"/>
    </g>
  </g>
}

// A sun or a moon, on a thread from its note.
pub view Signpost(layout: Layout, sign: Sign, signs: [Sign]) {
  (x, y) = layout.sign_at(sign, signs)

  <g class="sign by-{sign.move.voice.name}" data-note={sign.move.to}>
    <line x1={layout.x(sign.move.to)} y1={rail_y(sign.move.voice)} x2={x} y2={y}/>
    <g transform="translate({x} {y}) scale({layout.sign_radius / 12.0})">
      <emblems.Disc mood={sign.chord.mood}/>
    </g>
  </g>
}

pub view Detour(layout: Layout, voice: Voice, note: Note) {
  <circle
    class="detour by-{voice.name}"
    data-note={note}
    cx={layout.x(note)}
    cy={rail_y(voice)}
    r="11"
  />
}

// Says what would come of letting go of a pin here. It clears the suns and moons of the rail that
// it's `under`, and the `others` that are there before it.
pub view ForecastTag(layout: Layout, under: Voice, others: Size, forecast: Forecast) {
  words = forecast.words()
  half = F64(words.char_count()) * 4.0 + 16.0
  x = layout.x(forecast.note).clamp(half, layout.width() - half)
  y = rail_y(under) + 50.0 + 30.0 * F64(others)

  <g class="forecast is-{forecast.outlook.name}" transform="translate({x} {y})">
    <rect x={-half} y="-14" width={2.0 * half} height="28" rx="14"/>
    <text y="5.5">{words}</text>
  </g>
}

// Hearts that float up from a kitten that's content.
pub view Hearts(x: F64) {
  <g class="hearts" transform="translate({x} {keys_top - 100.0})">
    for offset in [-34, 2, 36] {
      <path
        style.translate="{offset}px {offset.abs() / 2}px"
        d="M 0 8 C -16 -3 -6 -14 0 -5 C 6 -14 16 -3 0 8 Z"
      />
    }
  </g>
}

// Suns or moons round a kitten whose wish has been granted, and what that paid. They show even if
// it's already crouching for its next hop.
pub view Delight(x: F64, grant: Grant) {
  <g transform="translate({x} {keys_top - 60.0})">
    <g class="delight is-{grant.chord.mood.name}">
      for i, (across, down) in [(-54, 6), (-48, -34), (48, -34), (54, 6)] key i {
        <g transform="translate({across} {down})"><emblems.Disc mood={grant.chord.mood}/></g>
      }
      <text y="-50">"+{grant.purrs}"</text>
    </g>
  </g>
}
