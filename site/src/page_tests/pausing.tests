// Each way of pausing, and what a pause leaves alone.
import test_tabs { BrowserTab, css, wait }
import ./support/helpers { debtors, notes_of, voices }
import ./support/setups { start, start_in_debt }

with test_tabs

type Interruption = escape | button | help | hidden_tab

fn interrupt(tab: BrowserTab, way: Interruption) {
  match way {
    :escape => tab.press("escape")
    :button => tab.click("Pause")
    :help => tab.click("How it works")
    :hidden_tab => {
      tab.hide()
      tab.show()
    }
  }
}

// The voices, the kittens, the timer to a thousandth of its ring, and the score.
fn state_of(tab: BrowserTab) -> List<Text> {
  voices.map(voice => tab.attribute(css(".pin.by-{voice}"), "data-note") else "")
    + ["miso", "pepper"].map(kitten => tab.attribute(css(".cat.by-{kitten}"), "transform") else "")
    + [tab.attribute(css(".timer .left"), "stroke-dasharray") else ""]
    + tab.texts(css(".key.down, .chord-name, .purrs, .coach"))
    + [tab.name_of(css(".trail"))]
}

test "however a pause begins, no key or wait changes anything in it" {
  way = each(Interruption.escape, :button, :help, :hidden_tab)
  (tab, voice) = start_in_debt()
  wait(2s)
  interrupt(tab, way)
  before = state_of(tab)
  for key in "qwerasdfzxcv".chars {
    tab.press("{key}")
    expect state_of(tab) == before
  }

  wait(1m)
  if way == :help { tab.click("Got it") }
  wait(1s)
  expect state_of(tab) == before

  // The debt still has the four seconds that it had.
  tab.click("Carry on")
  wait(3700ms)
  expect debtors(tab).has(voice)
  wait(600ms)
  expect notes_of(tab, [voice]).is_empty()
}

test "an Escape that's held down leaves the piece paused" {
  (tab, _) = start_in_debt()
  tab.key_down("escape")
  tab.key_repeat("escape")
  tab.key_up("escape")
  expect tab.is_visible("Paused")
}

test "holding a key does just what pressing it does, whatever has the focus" {
  (control, key) = each(
    ("Mute", "escape"),
    ("Mute", "x"),
    ("Pause", "enter"),
    ("Cello down 1", "enter"),
    ("Carry on", "escape"),
    ("Carry on", "enter"),
    ("Got it", "escape"),
    ("Got it", "enter"),
  )
  tab = start("Lullaby")
  if control == "Carry on" { interrupt(tab, :button) }
  if control == "Got it" { interrupt(tab, :help) }
  tab.focus(control)
  before = tab.screen()
  tab.key_down(key)
  pressed = tab.screen()
  expect pressed != before
  for _ in 0..3 {
    tab.key_repeat(key)
    expect tab.screen() == pressed
  }
}

test "a stalled page takes only a quarter of a second from a debt for each frame" {
  (tab, _) = start_in_debt()
  tab.set_frame_rate(1)
  wait(10s)
  expect tab.texts(css(".timer")) == ["4"]
}

test "nothing happens during a pause, and hiding the tab is one" {
  tab = start("Lullaby")
  wait(1s)
  tab.click("Pause")
  wait(10s)
  tab.click("Carry on")
  tab.hide()
  wait(10s)
  tab.show()
  wait(10s)
  expect tab.is_visible("Paused") and tab.count(css(".key.by-miso")) == 0
  tab.press("escape")
  wait(2s)
  expect tab.count(css(".key.by-miso")) == 1
}
