// Brings a piece to the point where a page test begins.
import test_tabs { BrowserTab, becomes_true, css, open_blank_tab, open_tab, wait }
import ../../luck { Luck }
import ./helpers { debtors, note_at, signs_in, ways_out }

pub data Seeded { by: Int }

pub Seeded is Luck {
  fn seed(self) -> Int { @by }
}

// The masthead's buttons are larger on a touch screen.
pub fn start(piece: Str, frame_rate: Int = 10, has_touch: Bool = false) -> BrowserTab {
  tab = open_blank_tab()
  if has_touch { tab.add_touch_screen() }
  tab.visit("/")
  tab.set_frame_rate(frame_rate)

  // Sound would move every test to Chromium. test/sound.mjs listens to it instead.
  tab.click("Mute")

  // After a click, the page would ignore the pointer for a moment of the piece's time.
  tab.press_in("Play {piece}", "enter")
  tab
}

// Starts the lullaby, and waits for its first landing. That puts one voice in debt.
pub fn start_in_debt() -> (BrowserTab, Text) {
  tab = start("Lullaby")
  expect becomes_true(3s, () => tab.count(css(".timer")) > 0)
  [voice] = debtors(tab) else panic("there should be just one debt")
  (tab, voice)
}

// In a lullaby where nobody moves, Miso lands on 72, 79 and 69, and then wishes for F major or
// A minor. The next three functions need this luck.
pub const wishing_luck = Seeded { by: 753_859 }

pub fn just_before_the_wish(has_touch: Bool = false) -> BrowserTab {
  tab = start("Lullaby", frame_rate: 5, has_touch: has_touch)
  wait(15s)
  expect note_at(tab, ".target") == 69 and tab.count(css(".wish")) == 0
  tab
}

pub fn wishing(has_touch: Bool = false) -> BrowserTab {
  tab = just_before_the_wish(has_touch: has_touch)
  wait(400ms)
  expect note_at(tab, ".key.by-miso") == 69
  tab
}

// With the clarinet on F sharp, the horn's A is green and has both signs, and the clarinet has a
// sun and a moon a semitone apart.
pub fn crowded() -> BrowserTab {
  tab = wishing()
  tab.press("r")
  expect signs_in(tab) == ["clarinet 76 moon", "clarinet 77 sun", "horn 69 moon", "horn 69 sun"]
  expect ways_out(tab, "horn").has(69)
  tab
}

// In Zoomies, Miso is on 73 and Pepper on 58 after ten seconds.
pub const long_name_luck = Seeded { by: 5 }

// With that luck, this waits for the kittens to be there.
pub fn ready_for_long_names(has_touch: Bool = false) -> BrowserTab {
  tab = start("Zoomies", frame_rate: 5, has_touch: has_touch)
  wait(10400ms)
  tab
}

// The voices' `notes` then make these chords. None has longer words than the first, or a longer
// symbol than the second.
pub data LongName { notes: List<Int>, symbol: Text, words: Text }

pub const longest_names: List<LongName> = [
  LongName {
    notes: [83, 62, 48],
    symbol: "B♭add9(no5)/C + C♯ + B",
    words: "B♭ major with a ninth and no fifth, over C, plus a stray C♯ and B",
  },
  LongName {
    notes: [81, 63, 50],
    symbol: "B♭maj7(no5)/D + C♯ + E♭",
    words: "B♭ major seventh with no fifth, over D, plus a stray C♯ and E♭",
  },
]

// Opens the menu in a browser that has something `saved`.
pub fn open_with(key: Str, saved: Str) -> BrowserTab {
  tab = open_tab("/")
  tab.set_frame_rate(4)
  tab.store(:local, key, saved)
  tab.reload()
  tab.click("Mute")
  tab
}

// Duets that have been kept have to go on opening, so this spelling mustn't change.
pub const short_duet = `{"letters":"2tm__2tmi_2umi_"}`
