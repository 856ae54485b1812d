// The page's own messages are toasts, and Stet's are notices. None may cover a button, or
// the game.
import test_tabs { BrowserTab, css, open_blank_tab, wait }
import ./support/boxes {
  box_of, boxes_of, expect_apart, expect_between_sides, expect_clear_of, four_sizes, holds,
  resize_to, screens,
}
import ./support/helpers { go_by, notes_of, rail_of, x_of }
import ./support/setups { start }

with test_tabs

fn front_of(tab: BrowserTab) -> Text {
  if tab.count(css("dialog")) > 0 { "dialog" } else { "main" }
}

// A small screen scrolls, so this looks from both ends of the page.
fn expect_buttons_clear(tab: BrowserTab) {
  front = front_of(tab)

  // The notices that the page draws itself are behind any dialog.
  messages = ":is(.toast, #notices, {front} .notices)"
  for size in screens {
    window = resize_to(tab, size)
    for distance in [-2000.0, 2000.0] {
      tab.scroll_by(css(front), 0.0, distance)
      buttons = boxes_of(tab, "{front} button:not({messages} *)")
      shown = boxes_of(tab, messages)
      expect_between_sides(window, shown)
      expect_apart(shown)
      for message in shown { expect_clear_of(message, buttons) }
    }
  }
}

test "however many messages there are, they cover no button on any screen" {
  set_time_limit(120s)
  tab = open_blank_tab()
  if each(false, true) { tab.add_touch_screen() }
  tab.visit("/")
  tab.store(:local, "last_duet", `{"letters":"2tm__2tmi_"}`)
  for damaged in ["a", "b", "c", "d", "e", "f"] { tab.visit("/#duet={damaged}") }
  tab.click("Mute")
  expect_buttons_clear(tab)
  for button in [
    "Hear your last duet",
    "Choose a piece",
    "Play Zoomies",
    "Pause",
    "Carry on",
    "How it works",
  ] {
    go_by(tab, button)
    expect_buttons_clear(tab)
  }
}

test "after Copy link, every button of the review is clear, even if the save has failed too" {
  set_time_limit(120s)
  tab = start("Lullaby", frame_rate: 4)
  tab.set_storage_full(true)
  wait(81s)
  for (width, height) in [(1280, 800), (390, 800), (667, 375)] {
    tab.resize(width, height)
    tab.click("Copy link")
    expect boxes_of(tab, "#chords, .controls button")
      .all(box => box.y >= 0.0 and (box.y + box.height).floor() <= F64(height))
  }

  expect tab.has_text(css("body"), "Copied") and tab.has_text(css("body"), "couldn't be saved")
  expect_buttons_clear(tab)
  go_by(tab, "How it works")
  expect_buttons_clear(tab)
  tab.click("Got it")
  for button in ["Play Lullaby again", "Pause", "Leave this piece"] {
    go_by(tab, button)
    expect_buttons_clear(tab)
  }
}

const game_parts = ".stage, .coach, div.trail, .chord-name > *, .purrs > *, .review > *, .total > *"

fn expect_game_clear(tab: BrowserTab) {
  parts = boxes_of(tab, game_parts)
  for message in boxes_of(tab, ".toasts, .toast, .notices") { expect_clear_of(message, parts) }
}

test "word that a link was copied neither hides the next piece nor takes its touches" {
  set_time_limit(120s)
  tab = start("Zoomies", frame_rate: 5, has_touch: true)
  tab.resize(667, 375)
  wait(83s)
  tab.tap("Copy link")
  wait(1s)
  tab.tap("Play Zoomies again")
  wait(500ms)
  expect tab.has_text(css(".toast"), "Copied")
  expect_game_clear(tab)
  tab.finger_down(css(".stage"), x_of(76), rail_of("clarinet") - 37.0)
  tab.finger_move(css(".stage"), x_of(78), rail_of("clarinet") - 37.0)
  tab.finger_up()
  expect notes_of(tab, ["clarinet"]) == [78]
}

// Where the page scrolls, this looks from both of its ends.
fn expect_game_clear_at(tab: BrowserTab, sizes: [(Int, Int)]) {
  for size in sizes {
    window = resize_to(tab, size)
    for distance in [2000.0, -2000.0] {
      tab.scroll_by(css(front_of(tab)), 0.0, distance)
      expect_game_clear(tab)
    }

    expect holds(window, box_of(tab, ".toast")) and not tab.overflows_horizontally(css(".toast"))
  }
}

// A damaged link has the longest message, and can be opened at any time.
test "no message covers a piece on any screen, or a playback or the rehearsal at the four sizes" {
  set_time_limit(120s)
  tab = start("Lullaby", frame_rate: 5, has_touch: each(false, true))
  tab.set_storage_full(true)
  tab.visit("/#duet=a")
  expect_game_clear_at(tab, screens + [(844, 390), (640, 480), (390, 664)])
  tab.press("escape")
  expect_game_clear_at(tab, four_sizes)
  tab.press("escape")
  wait(82s)
  tab.visit("/#duet=b")
  expect tab.is_visible(css(".total")) and tab.has_text(css(".notices"), "couldn't be saved")
  expect_game_clear_at(tab, four_sizes)
  for button in ["Choose a piece", "Play Zoomies"] {
    tab.press_in(button, "enter")
    expect_game_clear_at(tab, four_sizes)
  }
}

test "only the newest message shows, whichever came first" {
  tab = open_blank_tab()
  tab.store(:local, "last_duet", `{"letters":"2tm__"}`)
  tab.visit("/#duet=a")
  tab.click("Mute")
  tab.press_in("Hear your last duet", "enter")
  tab.click("Copy link")
  expect tab.texts(css(".toast span")) == ["Copied. Anyone with the link can hear this duet."]
  tab.visit("/#duet=b")
  expect tab.texts(css(".toast span"))
    == ["That link has been chewed, and its duet can't be played."]
}
