// An upright piano with its front taken off, so that its strings show.
import ../pitch { Note }
import ../players { Sounding }
import ./layout { Layout, height, keys_top }

pub view Cabinet(layout: Layout) {
  <defs>
    <radialGradient id="lamplight" cx="0.5" cy="0.95" r="0.85">
      <stop offset="0" stop-color="#6b4030"/>
      <stop offset="0.55" stop-color="#38202a"/>
      <stop offset="1" stop-color="#20131f"/>
    </radialGradient>
  </defs>
  <rect fill="url(#lamplight)" width={layout.width()} height={keys_top}/>
  for note in pitch.keys {
    <line class="string" x1={layout.x(note)} x2={layout.x(note)} y2={keys_top}/>
    <circle class="peg" cx={layout.x(note)} cy={if pitch.is_black(note) { 13 } else { 7 }} r="2.5"/>
  }
  <rect class="keybed" y={keys_top - 6.0} width={layout.width()} height={height - keys_top + 6.0}/>
  <rect class="keybed-edge" y={keys_top - 6.0} width={layout.width()} height="3"/>
}

pub view Keyboard(layout: Layout, sounding: Sounding) {
  // The black keys come second, since they lie on top.
  for note in pitch.keys.sorted_by(pitch.is_black) {
    <Key layout={layout} note={note} player={player_of(sounding, note)}/>
  }

  left = layout.key_edges(pitch.lowest).0

  <rect
    class="felt"
    x={left}
    y={keys_top - 3.0}
    width={layout.key_edges(pitch.highest).1 - left}
    height="6"
  />
}

// The class that colors a key. A kitten's color wins over that of a voice on the same note.
fn player_of(sounding: Sounding, note: Note) -> HtmlName? {
  player = try players.everyone.first_where(it => sounding.of(it) == note)
  "by-{player.name()}"
}

fn length_of(note: Note) -> F64 {
  if pitch.is_black(note) { 68.0 } else { 110.0 }
}

view Key(layout: Layout, note: Note, player: HtmlName?) {
  (left, right) = layout.key_edges(note)

  <g
    class="key {player else ""}"
    class.black={pitch.is_black(note)}
    class.down={player is not none}
    data-note={note}
  >
    <rect x={left + 0.75} y={keys_top} width={right - left - 1.5} height={length_of(note)} rx="4"/>
  </g>
}

// Each sounding key's name is on a tag of its own, since a phone's black keys are too narrow for
// it.
pub view KeyNames(layout: Layout, sounding: Sounding) {
  for note in pitch.keys {
    player = player_of(sounding, note) else continue
    (left, right) = layout.key_edges(note)
    (width, inset) = if pitch.is_black(note) { (27.0, 12.0) } else { (20.0, 17.0) }

    <g transform="translate({(left + right) / 2.0} {keys_top + length_of(note) - inset})">
      <g class="key-name {player}" class.black={pitch.is_black(note)}>
        <rect x={-width / 2.0} y="-12" width={width} height="24" rx="5"/>
        // Some fonts have very wide sharps and flats.
        <text
          y="6"
          textLength={if pitch.is_black(note) { some(21) } else { none }}
          lengthAdjust="spacingAndGlyphs"
        >
          {pitch.name(note)}
        </text>
      </g>
    </g>
  }
}
