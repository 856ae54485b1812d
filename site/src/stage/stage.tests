// These measure the drawing on the screen.
import test_tabs { BrowserTab, css, open_tab, wait }
import ../helpers { note_at, start, start_in_debt, voices, ways_out }

with test_tabs

fn middle(tab: BrowserTab, selector: Str) -> F64 {
  box = tab.bounding_box(css(selector))
  box.x + box.width / 2.0
}

fn is_near(a: F64, b: F64) -> Bool { (a - b).abs() < 6.0 }

fn is_over_key(tab: BrowserTab, selector: Str, note: Int) -> Bool {
  is_near(middle(tab, selector), middle(tab, ".peg:nth-of-type({note - 47})"))
}

test "the paw print is on the key that the kitten will land on" {
  tab = start("Lullaby")
  wait(1s)
  key = ".key[data-note='{note_at(tab, ".target")}'] rect"
  expect is_near(middle(tab, ".target rect"), middle(tab, key))
  expect is_near(middle(tab, ".target g"), middle(tab, key))
}

test "pins, strings and green spots stand over their keys" {
  (tab, debtor) = start_in_debt()
  for voice in voices {
    note = note_at(tab, ".pin.by-{voice}")
    expect is_over_key(tab, ".pin.by-{voice} .face", note)
    expect is_over_key(tab, ".by-{voice} .sounding circle", note)
  }

  for note in ways_out(tab, debtor) {
    expect is_over_key(tab, ".way-out[data-note='{note}']", note)
  }
}

test "a clash's thread runs between the two notes" {
  tab = start("Lullaby")
  for key in ["w", "w", "w"] { tab.press(key) }
  wait(500ms)

  // The clarinet is now on C sharp, 6 semitones above the horn and 13 above the cello.
  expect tab.texts(css(".snag")) == ["6", "13"]
  threads = tab.bounding_boxes(css(".snag polyline"))
  for i, voice in ["horn", "cello"] {
    expect is_near(threads[i].x, middle(tab, ".pin.by-{voice} .face"))
    expect is_near(threads[i].x + threads[i].width, middle(tab, ".pin.by-clarinet .face"))
  }
}

test "on a phone, the whole of C♯ is on its key's color" {
  tab = open_tab("/#duet=___n_")
  tab.resize(390, 800)
  name = tab.bounding_box(css(".stage text", text: "C♯"))
  expect tab.bounding_boxes(css(".stage .by-miso rect"))
    .any(box => box.x <= name.x and name.x + name.width <= box.x + box.width)
}
