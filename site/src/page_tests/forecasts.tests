// The forecasts of a pin that's held and of an arrow that the keyboard is on.
import test_tabs { BoundingBox, BrowserTab, becomes_true, css, wait }
import ../luck { Luck }
import ../pitch { Note }
import ./support/boxes {
  box_of, boxes_of, expect_apart, expect_between_sides, expect_clear_of, four_sizes, holds,
  resize_to,
}
import ./support/helpers {
  all_but, carry, debtors, is_clash, note_at, notes_of, press_keys, press_rail, rail_of, symbol_of,
  tap_rail, tap_rails, voices, x_of,
}
import ./support/setups {
  crowded, long_name_luck, ready_for_long_names, start, start_in_debt, wishing, wishing_luck,
}

with test_tabs

// What they say.

test "each button tells a screen reader what its step would do" {
  tab = start("Lullaby")

  // The cello owes on C sharp, a tritone below the horn's G, and the clarinet is on E.
  tab.press("c")
  said = [
    "Cello down 1", "Cello up 1", "Horn up 1", "Horn down 1", "Clarinet up 1", "Clarinet down 2",
  ].map(label => tab.attribute(label, "aria-description") else "")
  expect said == [
    "C · Settles it · Sounds C", "D · Settles it · Sounds Em7(no5)/D", "A♭ · Fits · Sounds C♯m",
    "F♯ · Fits · Sounds F♯7(no3)/C♯", "F · Fits · Sounds C♯(no5) + G", "D · Clashes · Sounds G5/C♯",
  ]
}

test "each arrow that Tab reaches shows where it leads and whether that clashes, and no other does" {
  (tab, debtor) = start_in_debt()
  tab.focus("Mute")
  for voice in voices.reversed() {
    for size in [-2, -1, 1, 2] {
      tab.press("tab")
      to = note_at(tab, ".pin.by-{voice}") + size
      clashes = notes_of(tab, all_but(voice)).any(other => is_clash(to, other))
      words = if clashes { "Clashes" } else if voice == debtor { "Settles it" } else { "Fits" }
      symbol = symbol_of(notes_of(tab, all_but(voice)) + [to])
      expect tab.texts(css(".arrow-forecast"))
        == ["{pitch.name(Note(to))} · {words} · Sounds {symbol}"]
    }
  }
}

test "a forecast names the chord, and says so if its move grants the wish"
    with Luck = wishing_luck {
  set_time_limit(120s)
  tab = wishing()
  said =
    ["Horn up 2", "Clarinet up 1"].map(label => tab.attribute(label, "aria-description") else "")
  expect said == [
    "A · Settles it · Sounds Am/C · Grants the wish · Toward A minor",
    "F · Fits · Sounds Fadd9/C · Toward F major",
  ]

  // The horn's C would sound A minor too, but the horn would still owe.
  for (note, words) in [
    (69, "A · Settles it · Sounds Am/C · Grants the wish"),
    (72, "C · Too far to settle it · Sounds Am/C"),
  ] {
    press_rail(tab, "horn", note)
    expect tab.texts(css(".forecast")) == [words]
    tab.fire_event(css(".playable"), "pointercancel")
    tab.pointer_up()
  }
}

test "a pin that's held where it is says that its voice still owes, and letting go settles nothing" {
  set_time_limit(120s)
  tab = start("Lullaby")
  tap_rail(tab, "cello", 66)
  tab.click("Oops")
  carry(tab, "cello", 60)
  expect tab.texts(css(".forecast")) == ["C · Still owes · Sounds C"]
  tab.pointer_up()
  expect notes_of(tab, ["cello"]) == [60] and tab.texts(css(".pin.by-cello .timer")) == ["6"]
  wait(1500ms)
  expect tab.texts(css(".pin.by-cello .timer")) == ["5"]
}

// Where they go. Each has to be readable, and hide nothing.

fn expect_forecast_clear(tab: BrowserTab, window: BoundingBox) {
  forecast = box_of(tab, ".arrow-forecast")
  expect holds(window, forecast) and not tab.overflows_horizontally(css(".arrow-forecast"))
  expect_clear_of(forecast, boxes_of(tab, ".coach, button, .pin, .key-name, .toast"))
}

test "each arrow's forecast can be read whole, and so can the coach" {
  set_time_limit(120s)
  tab = start("Lullaby", frame_rate: 5)
  window = resize_to(tab, four_sizes[each(0..4)])
  tab.focus("Mute")
  for _ in 0..12 {
    tab.press("tab")
    expect_forecast_clear(tab, window)
  }

  tab.click("Horn up 2")
  tab.press("a")
  expect becomes_true(3s, () => tab.count(css(".key.by-miso")) == 1)
  expect_forecast_clear(tab, window)
}

// What slides along a rail or the keyboard could be anywhere in its row, so the whole row has to be
// clear.
fn expect_nothing_hidden(tab: BrowserTab) {
  for size in four_sizes {
    window = resize_to(tab, size)
    expect_forecast_clear(tab, window)
    row = BoundingBox { ..box_of(tab, ".arrow-forecast"), x: 0.0, width: window.width }
    others = boxes_of(tab, ".pin, .way-out, .sign, .key, .key-name, .wish, .above-stage")
    expect_clear_of(row, others)
  }
}

// The cello is put a step from the chord with the longest symbol.
test "no arrow's forecast hides anything, wherever the voices and the kittens are"
    with Luck = long_name_luck {
  set_time_limit(120s)
  tab = ready_for_long_names(has_touch: each(false, true))
  tap_rails(tab, [81, 63, 52])
  tab.visit("/#duet=a")
  expect tab.count(css(".timer")) == 3 and tab.count(css(".toast")) == 1
  tab.focus("Mute")
  var said = List<Text>()
  for _ in 0..12 {
    tab.press("tab")
    said += tab.texts(css(".arrow-forecast"))
    expect_nothing_hidden(tab)
  }

  expect said[0] == "D · Clashes · Sounds B♭maj7(no5)/D + C♯ + E♭"

  // It stays put while its button is held down.
  tab.key_down("space")
  expect_nothing_hidden(tab)

  // A pin that's held has a forecast of its own, which the arrow's mustn't hide.
  tab.resize(1280, 800)
  tab.finger_down(css(".stage"), x_of(66), rail_of("cello"))
  expect tab.texts(css(".forecast, .arrow-forecast")).size == 1 and tab.is_visible(css(".forecast"))
}

test "an arrow's forecast stays on the screen" with Luck = wishing_luck {
  set_time_limit(120s)
  tab = crowded()
  tab.focus("Mute")
  for _ in 0..12 {
    tab.press("tab")
    for size in [(360, 720), (568, 320), (1280, 800)] {
      window = resize_to(tab, size)
      expect_between_sides(window, [box_of(tab, ".arrow-forecast")])
    }
  }
}

test "three fingers on voices that owe get three forecasts, and none hides another" {
  set_time_limit(120s)
  tab = start("Lullaby")
  press_keys(tab, "crrrrs")
  expect debtors(tab) == voices
  for i, voice in voices {
    tab.finger_down(css(".stage"), x_of(66), rail_of(voice), finger: i + 1)
  }

  tags = boxes_of(tab, ".forecast")
  expect tags.size == 3
  expect_apart(tags)
}
