// Reads and works the page as a player would.
import test_tabs { BrowserTab, css, wait }
import ../../chord
import ../../name_reader { range, read_symbol, read_words }
import ../../pitch { Note }

// Clicks a button that changes the screen, and waits until the next click isn't a double one.
pub fn go_by(tab: BrowserTab, button: Str) {
  tab.click(button)
  wait(333ms)
}

pub fn note_at(tab: BrowserTab, selector: Str) -> Int {
  tab.attribute(css(selector), "data-note")?.to_int() else panic("{selector} has no note")
}

pub const voices: List<Text> = ["clarinet", "horn", "cello"]

// This is the rule as the README gives it, and it doesn't use the page's own code.
pub fn is_clash(a: Int, b: Int) -> Bool { [1, 2, 6, 11, 13, 18, 23, 25, 30, 35].has((a - b).abs()) }

// The notes of those of `players` that can be heard.
pub fn notes_of(tab: BrowserTab, players: [Text]) -> List<Int> {
  players
    .map(name => if voices.has(name) { ".rail.by-{name} .sounding" } else { ".key.by-{name}" })
    .filter(selector => tab.count(css(selector)) > 0)
    .map(selector => note_at(tab, selector))
}

pub fn all_but(voice: Str) -> List<Text> { voices.filter(it => it != voice) + ["miso", "pepper"] }

pub fn debtors(tab: BrowserTab) -> List<Text> {
  voices.filter(voice => tab.count(css(".pin.by-{voice} .timer")) > 0)
}

pub fn ways_out(tab: BrowserTab, voice: Str) -> List<Int> {
  from = note_at(tab, ".pin.by-{voice}")
  [from - 2, from - 1, from + 1, from + 2].filter(
    note => tab.count(css(".way-out.by-{voice}[data-note='{note}']")) > 0
  )
}

pub fn x_of(note: Int) -> F64 { F64(114 + 27 * (note - 48)) }

pub fn rail_of(voice: Str) -> F64 {
  match voice {
    "clarinet" => 84.0
    "horn" => 174.0
    else => 264.0
  }
}

// Presses a rail with the mouse, and doesn't let go.
pub fn press_rail(tab: BrowserTab, voice: Str, note: Int) {
  tab.point_at(css(".stage"), x_of(note), rail_of(voice))
  tab.pointer_down()
}

pub fn tap_rail(tab: BrowserTab, voice: Str, note: Int) {
  press_rail(tab, voice, note)
  tab.pointer_up()
}

// Takes the voices to their `notes`, from the clarinet down.
pub fn tap_rails(tab: BrowserTab, notes: [Int]) {
  for row, voice in voices { tap_rail(tab, voice, notes[row]) }
}

pub fn press_keys(tab: BrowserTab, keys: Str) {
  for key in keys.chars { tab.press("{key}") }
}

// Takes hold of a pin off its middle, and carries it a semitone at a time to `to`.
pub fn carry(tab: BrowserTab, voice: Str, to: Int) {
  var note = note_at(tab, ".pin.by-{voice}")
  tab.point_at(css(".stage"), x_of(note) + 20.0, rail_of(voice) - 37.0)
  tab.pointer_down()
  while note != to {
    note += if to > note { 1 } else { -1 }
    tab.point_at(css(".stage"), x_of(note) + 20.0, rail_of(voice) - 37.0)
  }
}

// The suns and moons on the rails, which the arrows have to show too. Each is written as
// "horn 69 moon", and they're sorted.
pub fn signs_in(tab: BrowserTab) -> List<Text> {
  var signs = List<Text>()
  for voice in voices {
    if tab.count(css(".by-{voice} :is(.sun, .moon)")) == 0 { continue }
    from = note_at(tab, ".pin.by-{voice}")
    for column, to in [from - 2, from - 1, from + 1, from + 2] {
      for emblem in ["sun", "moon"] {
        shown = tab.count(css(".sign.by-{voice}[data-note='{to}'] .{emblem}"))
        expect tab.count(css(".pads .by-{voice} button:nth-of-type({column + 1}) .{emblem}"))
          == shown
        if shown > 0 { signs.push("{voice} {to} {emblem}") }
      }
    }
  }

  expect tab.count(css(".sign")) == signs.size
  signs.sorted()
}

// The mark on each of a playback's chords, which is "sun", "moon" or "".
pub fn marks_in(tab: BrowserTab) -> List<Text> {
  List.filled_by(tab.count(css("#chords li")), i => {
    card = "#chords li:nth-child({i + 1})"
    ["sun", "moon"].filter(emblem => tab.count(css("{card} .{emblem}")) > 0).join("")
  })
}

// The page's own namer is checked in chord.tests. This gives it the notes that the stage shows.
pub fn name_on_stage(tab: BrowserTab) -> Text { symbol_of(notes_of(tab, all_but(""))) }

pub fn symbol_of(notes: [Int]) -> Text {
  chord.of(notes.map(note => Note(note)))?.symbol() else "Silence"
}

// Whether the symbol and the words that show both read back as the notes on the stage.
pub fn is_named_truly(tab: BrowserTab) -> Bool {
  notes = notes_of(tab, all_but(""))
  name = tab.texts(css(".chord-name > *"))
  lowest = notes.min() else return name == ["Silence"]
  played = (lowest % 12, range(12).filter(tone => notes.any(note => note % 12 == tone)))
  read_symbol(name[0]) == played and read_words(name[1]) == played
}

pub fn landings_in(tab: BrowserTab) -> Int {
  tab.count(css("[data-verdict]:not([data-verdict=ahead])"))
}

// Presses a green arrow, and gives false if there's none.
pub fn settle_a_debt(tab: BrowserTab) -> Bool {
  voice = voices.first_where(it => not ways_out(tab, it).is_empty()) else return false
  tab.click(css(".pads .by-{voice} .settles:not(.settles ~ *)"))
  true
}

// Presses the arrows that have this `emblem`, a "sun" or a "moon", until the wish is granted.
pub fn follow_signs(tab: BrowserTab, emblem: Str) {
  while tab.count(css(".wish")) > 0 {
    voice = voices.first_where(it => tab.count(css(".pads .by-{it} .{emblem}")) > 0)
    button = "button:has(.{emblem})"
    tab.click(css(".by-{voice else panic("there's no way")} {button}:not({button} ~ *)"))
  }
}

// Plays until the piece ends, and settles the debts of the first `landings`. It gives the
// name of each chord that it saw, looking after each move and once a second.
pub fn play_through(tab: BrowserTab, landings: Int) -> List<Text> {
  tab.set_frame_rate(4)
  var names: List<Text> = [], before: List<List<Int>> = []
  while tab.count(css("#chords")) == 0 {
    notes = all_but("").map(player => notes_of(tab, [player]))
    if notes != before { names.push(name_on_stage(tab)) }
    before = notes
    if landings_in(tab) > landings or not settle_a_debt(tab) { wait(1s) }
  }

  names
}
