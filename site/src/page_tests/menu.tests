import test_tabs { css, open_tab, role, wait }
import ./support/helpers { all_but, go_by, notes_of, play_through }
import ./support/setups { start }

with test_tabs

test "the rehearsal acts out each instruction in turn, and leaves no trace on a real piece" {
  tab = open_tab("/")
  tab.set_frame_rate(10)
  wait(1s)
  expect tab.has_text(css(".current"), "crouches") and tab.count(css(".is-crouching")) == 1
  wait(2s)
  expect tab.has_text(css(".current"), "clashes") and tab.count(css(".timer")) == 1
  wait(1500ms)
  expect tab.has_text(css(".current"), "Drag") and tab.has_text(css(".forecast"), "Settles it")
  wait(1s)
  expect tab.count(css(".timer")) == 0

  tab.click("Mute")
  tab.click("Play Promenade")
  expect notes_of(tab, all_but("")) == [76, 67, 60] and tab.count(css("[data-verdict=ahead]")) == 18
}

test "each piece says how long it is" {
  expect open_tab("/").texts(css(".record > *"))
    == ["12 steps", "79 seconds", "18 steps", "81 seconds", "28 steps", "79 seconds"]
}

test "a piece's best is kept, and a worse or abandoned performance doesn't replace it" {
  set_time_limit(120s)
  tab = start("Lullaby")
  _ = play_through(tab, 7)
  (purrs, _) = tab.texts(css(".total strong"))[0].cut(' ')
  tab.click("Play Lullaby again")
  wait(81s)
  expect tab.is_visible(role(:img, "0 of 3 stars"))
  for button in ["Choose a piece", "Play Zoomies", "Pause", "Leave this piece"] {
    go_by(tab, button)
  }

  tab.reload()
  expect tab.texts(css(".record")).map(it => it.starts_with("Best")) == [true, false, false]
  expect tab.is_visible("Best: {purrs}") and tab.is_visible(role(:img, "1 of 3 stars"))
}

test "two tabs that play at once both keep their bests, and a better one replaces a worse" {
  set_time_limit(120s)
  first = start("Zoomies", frame_rate: 4)
  second = start("Lullaby", frame_rate: 4)
  wait(82s)
  first.click("Choose a piece")
  expect first.texts(css(".record")).map(it => it.starts_with("Best")) == [true, false, true]
  expect first.count(role(:img, "0 of 3 stars")) == 2

  second.click("Play Lullaby again")
  _ = play_through(second, 12)
  (purrs, _) = second.texts(css(".total strong"))[0].cut(' ')
  expect first.is_visible("Best: {purrs}") and first.is_visible(role(:img, "3 of 3 stars"))
}

test "more purrs are a new best even with fewer stars, and the stars are kept" {
  set_time_limit(120s)
  tab = start("Lullaby")
  tab.store(:local, "records", `{"by_piece":{"lullaby":{"stars":3,"purrs":1}}}`)
  _ = play_through(tab, 1)
  (purrs, _) = tab.texts(css(".total strong"))[0].cut(' ')
  tab.reload()
  expect tab.is_visible("Best: {purrs}") and tab.is_visible(role(:img, "3 of 3 stars"))
}
