// These measure the drawing on the screen.
import test_tabs { BrowserTab, css, open_tab, wait }
import ../link
import ../pitch { Note }
import ../players { Sounding }
import ../recording { Entry }
import ./support/boxes { box_of, boxes_of, holds, middle, screens }
import ./support/helpers { note_at, press_keys, press_rail, voices, ways_out }
import ./support/setups { start, start_in_debt }

with test_tabs

fn open_duet(chords: [Sounding]) -> BrowserTab {
  open_tab("/#duet={link.write(chords.map(sounding => Entry { sounding }))}")
}

fn middle_x(tab: BrowserTab, selector: Str) -> F64 { middle(box_of(tab, selector)).0 }

fn is_near(a: F64, b: F64) -> Bool { (a - b).abs() < 6.0 }

fn is_over_key(tab: BrowserTab, selector: Str, note: Int) -> Bool {
  is_near(middle_x(tab, selector), middle_x(tab, ".peg:nth-of-type({note - 47})"))
}

test "the paw print is on the key that the kitten will land on" {
  tab = start("Lullaby")
  wait(1s)
  key = ".key[data-note='{note_at(tab, ".target")}'] rect"
  expect is_near(middle_x(tab, ".target rect"), middle_x(tab, key))
  expect is_near(middle_x(tab, ".target g"), middle_x(tab, key))
}

test "pins, strings and green spots stand over their keys" {
  (tab, debtor) = start_in_debt()
  for voice in voices {
    note = note_at(tab, ".pin.by-{voice}")
    expect is_over_key(tab, ".pin.by-{voice} .face", note)
    expect is_over_key(tab, ".by-{voice} .sounding circle", note)
  }

  for note in ways_out(tab, debtor) {
    expect is_over_key(tab, ".way-out[data-note='{note}']", note)
  }
}

test "a clash's thread runs between the two notes" {
  tab = start("Lullaby")
  for key in ["w", "w", "w"] { tab.press(key) }
  wait(500ms)

  // The clarinet is now on C sharp, 6 semitones above the horn and 13 above the cello.
  expect tab.texts(css(".snag")) == ["6", "13"]
  threads = boxes_of(tab, ".snag polyline")
  for i, voice in ["horn", "cello"] {
    expect is_near(threads[i].x, middle_x(tab, ".pin.by-{voice} .face"))
    expect is_near(threads[i].x + threads[i].width, middle_x(tab, ".pin.by-clarinet .face"))
  }
}

// A name is dark, so it has to lie wholly on a player's color, with nothing in front of either. The
// boxes come in the order that they're drawn.
fn expect_readable(tab: BrowserTab, notes: [Note]) {
  drawn = boxes_of(tab, ".stage :is(rect, text, .target g)")
  colored = boxes_of(tab, ".stage [class*='by-']:not(.target) > rect")
  names = notes.flat_map(note => tab.bounding_boxes(css(".stage text", text: pitch.name(note))))
  for name in names {
    [.., behind, front] = drawn.filter(box => box.overlaps(name)) else panic("nothing is behind it")
    expect front == name and colored.has(behind) and holds(behind, name)
    expect name.height >= 10.0
  }
}

test "every sounding key's name can be read, on any screen and beside any other" {
  set_time_limit(120s)

  // These have all twelve names, both ends of the piano, and keys a semitone and a tone apart.
  chords = [
    Sounding { voices: [64, 63, 61], paws: [48, 84] },
    Sounding { voices: [70, 68, 66], paws: [67, none] },
    Sounding { voices: [71, 69, 65], paws: [62, none] },
  ]
  for chord in chords {
    tab = open_duet([chord])
    for (across, down) in screens {
      tab.resize(across, down)
      expect_readable(tab, chord.notes())
    }
  }
}

test "a sounding key's name can be read while a kitten crouches for it, and so can the paw print" {
  set_time_limit(120s)
  key = Note(each(60, 61))
  before = Sounding { voices: [none, none, key] }
  tab = open_duet([before, Sounding { ..before, paws: [key, none] }])
  expect note_at(tab, ".target") == key
  for (across, down) in screens {
    tab.resize(across, down)
    expect_readable(tab, [key])
  }
}

// Each label has to be on the stage, and on a plate of its own that no later mark covers. The boxes
// come in the order that they're drawn.
fn expect_labels_readable(tab: BrowserTab) {
  for (across, down) in screens {
    tab.resize(across, down)
    drawn = boxes_of(tab, ".snag polyline, .plate, .timer text, .soured text, .forecast")
    plates = boxes_of(tab, ".plate")
    for i, label in boxes_of(tab, ".timer text, .soured text") {
      [.., behind, front] = drawn.filter(box => box.overlaps(label)) else panic("it has no plate")
      expect front == label and behind == plates[i] and holds(behind, label)
      expect holds(box_of(tab, ".stage"), label)
    }
  }
}

test "a timer's digit and the word sour can be read, by a clash line, a forecast or the edge" {
  set_time_limit(120s)
  tab = start("Lullaby")

  // The clarinet goes to the top of its rail, and all three voices owe.
  press_keys(tab, "crrrrs")
  expect tab.count(css(".timer")) == 3
  line = boxes_of(tab, ".snag polyline")
  expect line.any(box => box.overlaps(box_of(tab, ".by-horn .timer text")))
  expect_labels_readable(tab)

  press_rail(tab, "clarinet", 66)
  expect tab.count(css(".forecast")) == 1
  expect_labels_readable(tab)
  tab.fire_event(css(".playable"), "pointercancel")

  wait(8500ms)
  expect tab.texts(css(".pin.by-clarinet")) == ["sour"]
  expect_labels_readable(tab)
}
