// All of a playback has to be in view at once.
import test_tabs { BoundingBox, BrowserTab, becomes_true, css, wait }
import ../luck { Luck }
import ./support/helpers { Seeded, four_sizes, holds, start_with, tap_rail, voices }

with test_tabs

const parts =
  ".review > *, .total > *, .chord-name > *, .masthead button, .stage, #chords, .controls button"

fn expect_in_view(tab: BrowserTab, width: Int, height: Int) {
  window = BoundingBox { x: 0.0, y: 0.0, width: F64(width), height: F64(height) }
  boxes = tab.bounding_boxes(css(parts))
  for i, box in boxes {
    expect holds(window, box) and not boxes[..i].any(other => other.overlaps(box))
  }
}

test "when Zoomies ends, its result is in view with all else, and stays so while the duet plays" {
  set_time_limit(120s)
  (width, height) = four_sizes[each(0..4)]
  tab = start_with("Zoomies", has_touch: true)
  tab.resize(width, height)
  wait(80s)
  expect becomes_true(3s, () => tab.count(css("#chords")) == 1)
  expect tab.texts(css(".review h2, .total > *")).size == 4 and tab.is_visible(css(".stars"))
  expect tab.count(css(".controls button")) == 4
  for _ in 0..8 {
    expect tab.is_visible("Pause")
    expect_in_view(tab, width, height)
    wait(3s)
  }
}

test "a friend's link and the last duet open with their greeting and all else in view" {
  set_time_limit(120s)
  tab = start_with("Lullaby", has_touch: true)
  tab.store(:local, "last_duet", `{"letters":"2tm__2tmi_2umi_"}`)
  for (width, height) in four_sizes {
    tab.resize(width, height)
    tab.visit("/#duet=2tm__2tmi_2umi_")
    expect tab.is_visible("A duet for you")
    expect_in_view(tab, width, height)
    tab.visit("/#")
    tab.press_in("Hear your last duet", "enter")
    expect tab.is_visible("Your last duet")
    expect_in_view(tab, width, height)
  }
}

// If all of the page is in the window, nothing can scroll any of it away.
fn expect_page_fits(tab: BrowserTab) {
  for (width, height) in four_sizes {
    tab.resize(width, height)
    window = BoundingBox { x: 0.0, y: 0.0, width: F64(width), height: F64(height) }
    expect holds(window, tab.bounding_box(css("main")))
    expect_in_view(tab, width, height)
    cards = tab.bounding_boxes(css("#chords button"))
    for words in ["#chords strong", "#chords .notes"] {
      for i, box in tab.bounding_boxes(css(words)) { expect holds(cards[i], box) }
    }
  }
}

// The first has the longest words that there are, and the second the longest symbol.
const long_names: List<(List<Int>, Text)> = [
  ([83, 62, 48], "B♭add9(no5)/C + C♯ + B"),
  ([81, 63, 50], "B♭maj7(no5)/D + C♯ + E♭"),
]

// With this seed, Miso is on 73 and Pepper on 58 after ten seconds.
test "no playback is larger than the window, whatever it has to say" with Luck = Seeded { by: 5 } {
  set_time_limit(120s)
  tab = start_with("Zoomies", has_touch: each(false, true))
  tab.set_storage_full(true)
  wait(10400ms)
  for (notes, _) in long_names {
    for row, voice in voices { tap_rail(tab, voice, notes[row]) }
  }

  wait(72s)
  expect tab.has_text(css(".notices"), "couldn't be saved") and tab.is_visible(css(".total"))
  expect_page_fits(tab)
  tab.click("Dismiss")
  expect_page_fits(tab)
  for (_, symbol) in long_names {
    tab.click(css("#chords strong", text: symbol))
    expect tab.texts(css(".chord-name strong")) == [symbol]
    expect_page_fits(tab)
  }

  // After a very long name come all twelve semitones, whose symbols have nowhere to break.
  keys = "mnopqrstuvwxy"
  semitones = List.filled_by(12, i => "_{keys[i + 1..i + 2]}_{keys[i..i + 1]}_")
  tab.visit("/#duet=utksv{semitones.join("")}")
  expect tab.is_visible("A duet for you")
  expect_page_fits(tab)
}
