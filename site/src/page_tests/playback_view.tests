// All of a playback has to be in view at once.
import test_tabs { BrowserTab, becomes_true, css, wait }
import ../luck { Luck }
import ./support/boxes { box_of, boxes_of, expect_in_view, four_sizes, holds, resize_to }
import ./support/helpers { tap_rails }
import ./support/setups { long_name_luck, longest_names, ready_for_long_names, start }

with test_tabs

const playback_parts =
  ".review > *, .total > *, .chord-name > *, .masthead button, .stage, #chords, .controls button"

test "when Zoomies ends, its result is in view with all else, and stays so while the duet plays" {
  set_time_limit(120s)
  tab = start("Zoomies", frame_rate: 5, has_touch: true)
  window = resize_to(tab, four_sizes[each(0..4)])
  wait(80s)
  expect becomes_true(3s, () => tab.count(css("#chords")) == 1)
  expect tab.texts(css(".review h2, .total > *")).size == 4 and tab.is_visible(css(".stars"))
  expect tab.count(css(".controls button")) == 4
  for _ in 0..8 {
    expect tab.is_visible("Pause")
    expect_in_view(window, boxes_of(tab, playback_parts))
    wait(3s)
  }
}

test "a friend's link and the last duet open with their greeting and all else in view" {
  set_time_limit(120s)
  tab = start("Lullaby", frame_rate: 5, has_touch: true)
  tab.store(:local, "last_duet", `{"letters":"2tm__2tmi_2umi_"}`)
  for size in four_sizes {
    window = resize_to(tab, size)
    tab.visit("/#duet=2tm__2tmi_2umi_")
    expect tab.is_visible("A duet for you")
    expect_in_view(window, boxes_of(tab, playback_parts))
    tab.visit("/#")
    tab.press_in("Hear your last duet", "enter")
    expect tab.is_visible("Your last duet")
    expect_in_view(window, boxes_of(tab, playback_parts))
  }
}

// If all of the page is in the window, nothing can scroll any of it away.
fn expect_playback_fits(tab: BrowserTab) {
  for size in four_sizes {
    window = resize_to(tab, size)
    expect holds(window, box_of(tab, "main"))
    expect_in_view(window, boxes_of(tab, playback_parts))
    cards = boxes_of(tab, "#chords button")
    for words in ["#chords strong", "#chords .notes"] {
      for i, box in boxes_of(tab, words) { expect holds(cards[i], box) }
    }
  }
}

test "no playback is larger than the window, whatever it has to say" with Luck = long_name_luck {
  set_time_limit(120s)
  tab = ready_for_long_names(has_touch: each(false, true))
  tab.set_storage_full(true)
  for name in longest_names { tap_rails(tab, name.notes) }
  wait(72s)
  expect tab.has_text(css(".notices"), "couldn't be saved") and tab.is_visible(css(".total"))
  expect_playback_fits(tab)
  tab.click("Dismiss")
  expect_playback_fits(tab)
  for name in longest_names {
    tab.click(css("#chords strong", text: name.symbol))
    expect tab.texts(css(".chord-name strong")) == [name.symbol]
    expect_playback_fits(tab)
  }

  // After a very long name come all twelve semitones, whose symbols have nowhere to break.
  keys = "mnopqrstuvwxy"
  semitones = List.filled_by(12, i => "_{keys[i + 1..i + 2]}_{keys[i..i + 1]}_")
  tab.visit("/#duet=utksv{semitones.join("")}")
  expect tab.is_visible("A duet for you")
  expect_playback_fits(tab)
}
