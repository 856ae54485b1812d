// Fingers on the pins, the suns and moons, the arrows and Oops.
import random
import test_tabs { BrowserTab, css, wait }
import ../luck { Luck }
import ./support/boxes { box_of, four_sizes, middle }
import ./support/finger_model { Finger, Model, Place, lowest }
import ./support/helpers { note_at, notes_of, press_keys, rail_of, voices, x_of }
import ./support/setups { crowded, start, wishing, wishing_luck }

with test_tabs

fn land(tab: BrowserTab, button: Str, finger: Int) {
  (x, y) = middle(tab.bounding_box(button))

  // A step refuses a button that's off as its target, but a finger can still land there.
  tab.finger_down(css("html"), x, y, finger: finger)
}

fn land_on_cello_rail(tab: BrowserTab, note: Int, finger: Int) {
  tab.finger_down(css(".stage"), x_of(note), rail_of("cello"), finger: finger)
}

// On the stage.

test "two fingers move two voices, and a touch that's interrupted moves none" {
  tab = start("Lullaby")
  tab.finger_down(css(".stage"), x_of(60), rail_of("cello") - 37.0, finger: 1)
  tab.finger_down(css(".stage"), x_of(67), rail_of("horn") - 37.0, finger: 2)
  tab.finger_move(css(".stage"), x_of(57), rail_of("cello"), finger: 1)
  tab.finger_move(css(".stage"), x_of(69), rail_of("cello"), finger: 2)
  tab.finger_up(finger: 1)
  expect notes_of(tab, ["cello", "horn"]) == [57, 67] and note_at(tab, ".pin.by-horn") == 69
  tab.cancel_touch()
  expect notes_of(tab, ["cello", "horn"]) == [57, 67] and note_at(tab, ".pin.by-horn") == 67
}

test "a second finger can't take a voice that's held, or let go of it" {
  tab = start("Lullaby")
  land_on_cello_rail(tab, 57, 1)
  land_on_cello_rail(tab, 52, 2)
  tab.finger_up(finger: 2)
  expect notes_of(tab, ["cello"]) == [60]
  tab.finger_up(finger: 1)
  expect notes_of(tab, ["cello"]) == [57]
}

test "a tap on a sun or a moon takes its step, even where it has made room for another"
    with Luck = wishing_luck {
  set_time_limit(120s)
  tab = crowded()
  tab.resize(390, 800)
  (voice, emblem, notes) = each(
    ("horn", "sun", [78, 69, 60]),
    ("horn", "moon", [78, 69, 60]),
    ("clarinet", "moon", [76, 67, 60]),
  )
  tab.tap(css(".sign.by-{voice} .{emblem}"))
  expect notes_of(tab, voices) == notes
}

fn tap_at(tab: BrowserTab, x: F64, y: F64) {
  tab.finger_down(css("html"), x, y)
  tab.finger_up()
}

test "a tap just below a sun takes its step, and one further down is still the horn's"
    with Luck = wishing_luck {
  set_time_limit(120s)
  (width, height) = each((390, 800), (667, 375))
  tab = wishing(has_touch: true)
  press_keys(tab, "qa")
  tab.resize(width, height)
  expect notes_of(tab, voices) == [74, 65, 60]
  (x, y) = middle(box_of(tab, ".sign.by-clarinet[data-note='72'] .disc"))
  (_, rail) = middle(box_of(tab, ".by-horn .sounding circle"))
  (over_71, _) = middle(box_of(tab, ".peg:nth-of-type(24)"))
  (at, notes) = each(
    ((x, y + 7.0), [72, 65, 60]),
    ((x, y + 15.0), [72, 65, 60]),
    ((x, y + 17.0), [74, 72, 60]),
    ((over_71, rail), [74, 71, 60]),
  )
  tap_at(tab, at.0, at.1)
  expect notes_of(tab, voices) == notes
}

// On the arrows and Oops.

test "two thumbs press two arrows, and Oops takes back the one that lifted last" {
  set_time_limit(120s)
  tab = start("Lullaby", has_touch: true)
  land(tab, "Cello down 2", 1)
  land(tab, "Clarinet up 1", 2)
  for finger in [1, 2] { tab.finger_up(finger: finger) }
  expect notes_of(tab, voices) == [77, 67, 58]
  tab.tap("Oops")
  expect notes_of(tab, voices) == [76, 67, 58]
}

test "a lone finger takes one step, however long it stays" {
  set_time_limit(120s)
  tab = start("Lullaby", has_touch: true)
  land(tab, "Cello down 2", 1)
  wait(each(0ms, 1200ms))
  tab.finger_up()
  wait(400ms)
  expect notes_of(tab, voices) == [76, 67, 58]
}

test "a tap on an arrow takes its voice's pin out of the other hand" {
  set_time_limit(120s)
  tab = start("Lullaby", has_touch: true)
  land_on_cello_rail(tab, 52, 1)
  land(tab, "Cello down 2", 2)
  for finger in [2, 1] { tab.finger_up(finger: finger) }
  expect notes_of(tab, voices) == [76, 67, 58]
}

test "a thumb that came to rest on Oops while it was off doesn't press it" {
  set_time_limit(120s)
  tab = start("Lullaby", has_touch: true)
  land(tab, "Oops", 1)
  land_on_cello_rail(tab, 52, 2)
  for finger in [2, 1] { tab.finger_up(finger: finger) }
  expect notes_of(tab, voices) == [76, 67, 52] and tab.is_enabled("Oops")
}

test "a finger that slides off an arrow moves nothing" {
  set_time_limit(120s)
  tab = start("Lullaby", has_touch: true)
  land(tab, "Cello down 2", 1)
  tab.finger_move(each("Cello down 1", css(".coach")), 20.0, 10.0)
  tab.finger_up()
  expect notes_of(tab, voices) == [76, 67, 60]
}

test "after a tap the keyboard still presses an arrow, and two fingers on one press it twice" {
  set_time_limit(120s)
  tab = start("Lullaby", has_touch: true)
  tab.tap("Horn up 2")
  expect notes_of(tab, ["horn"]) == [69]
  tab.focus("Horn down 2")
  for (key, note) in [("space", 67), ("enter", 65)] {
    tab.press(key)
    expect notes_of(tab, ["horn"]) == [note]
  }

  for finger in [1, 2] { land(tab, "Horn up 2", finger) }
  for finger in [1, 2] { tab.finger_up(finger: finger) }
  expect notes_of(tab, ["horn"]) == [69]
}

test "a finger that lifts from an arrow during a pause moves nothing" {
  set_time_limit(120s)
  tab = start("Lullaby", has_touch: true)
  land(tab, "Cello down 2", 1)
  tab.press("escape")
  tab.finger_up()
  tab.tap("Carry on")
  expect not tab.is_visible("Paused")
  expect notes_of(tab, ["cello"]) == [60] and tab.is_disabled("Oops")
}

// Once a browser has taken a finger for a scroll, it tells the page of no others.
test "a tap counts while another thumb is sliding about, wherever that began" {
  set_time_limit(120s)
  (width, height) = four_sizes[each(0..4)]
  tab = start("Lullaby", has_touch: true)
  tab.resize(width, height)
  starts = [".coach", ".chord-name strong", ".voice.by-horn > svg"].map(
    selector => middle(box_of(tab, selector))
  )
  for i, (x, y) in starts + [(2.0, 200.0), (2.0, F64(height) - 2.0)] {
    tab.finger_down(css("html"), x, y, finger: 1)
    tab.finger_move(css("html"), x + 40.0, (y - 80.0).abs(), finger: 1)
    land(tab, "Cello down 1", 2)
    for finger in [2, 1] { tab.finger_up(finger: finger) }
    expect notes_of(tab, voices) == [76, 67, 59 - i]
  }
}

test "a second finger can press Oops while the first holds a pin, or slide off and not press it" {
  set_time_limit(120s)
  (lifts_at, cello) = each((20.0, 60), (-40.0, 64))
  tab = start("Lullaby")
  tab.press("z")
  land_on_cello_rail(tab, 64, 1)
  tab.finger_down("Oops", 20.0, 20.0, finger: 2)
  tab.finger_move("Oops", 20.0, lifts_at, finger: 2)
  for finger in [2, 1] { tab.finger_up(finger: finger) }
  expect notes_of(tab, voices) == [76, 67, cello]
}

test "one tap on Oops goes back one move" {
  set_time_limit(120s)
  tab = start("Lullaby")
  for _ in 0..2 { tab.tap("Cello down 2") }
  tab.tap("Oops")
  expect notes_of(tab, voices) == [76, 67, 58] and tab.is_disabled("Oops")
}

// Everywhere at once.

// The cello starts near the top of its rail, so its upward arrows go on and off, as Oops does.
fn any_place(edit rng: random.Rng) -> Place {
  row = rng.below(3)
  match rng.below(9) {
    0 | 1 => :oops
    2 | 3 | 4 => :arrow(2, 1 + rng.below(2))
    5 | 6 => :arrow(row, [-2, -1, 1, 2][rng.below(4)])
    7 => :rail(row, lowest[row] + 16 + rng.below(5))
    else => :idle([".coach", ".chord-name strong", ".voice.by-horn > svg"][rng.below(3)])
  }
}

fn point_of(tab: BrowserTab, place: Place) -> (F64, F64) {
  selector = match place {
    :arrow(row, size) =>
      ".voice.by-{voices[row]} button:nth-of-type({if size < 0 { size + 3 } else { size + 2 }})"
    :oops => ".oops"
    :rail(row, note) => ".rail.by-{voices[row]} .stop:nth-of-type({note - lowest[row] + 1})"
    :idle(idle) => "{idle}"
  }

  middle(box_of(tab, selector))
}

// Up to four fingers land, slide and lift at random, beside the model. No time passes, so no kitten
// lands.
test "each finger's press is one move, and no other touch is any, whatever the other fingers do" {
  set_time_limit(120s)
  (width, height) = four_sizes[each(0..4)]
  tab = start("Lullaby", has_touch: true)
  tab.resize(width, height)
  for _ in 0..3 { tab.press("v") }
  var model = Model { notes: [76, 67, 66], way_back: (2, 64) }, rng = random.new(width)
  for _ in 0..100 {
    number = 1 + rng.below(4)
    place = any_place(edit rng)
    (x, y) = point_of(tab, place)
    if model.fingers.find_where(it => it.number == number) is some(at) {
      finger = copy model.fingers[at]
      match rng.below(20) {
        0 => {
          tab.cancel_touch()
          model.fingers = []
        }
        1..=6 if finger.pressing is not some(:rail(_, _)) => {
          tab.finger_move(css("html"), x, y, finger: number)
          model.fingers[at].over = place
        }
        else => {
          tab.finger_up(finger: number)
          model.lift(finger)
        }
      }
    } else {
      tab.finger_down(css("html"), x, y, finger: number)
      pressing = if model.is_on(place) { some(copy place) } else { none }
      model.fingers.push(Finger { number, pressing, over: place })
    }

    expect notes_of(tab, voices) == model.notes and tab.is_enabled("Oops") == model.is_on(:oops)
  }
}
