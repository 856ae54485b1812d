// Purrs, paw prints, the review and bests.
import test_tabs { css, role, wait }
import ./support/helpers { all_but, go_by, notes_of, play_through }
import ./support/setups { start, start_in_debt }

with test_tabs

test "settling a debt earns ten purrs for each different note, and a green paw print" {
  (tab, _) = start_in_debt()
  expect tab.is_visible("0 purrs") and tab.count(css("[data-verdict=pending]")) == 1
  tab.click(css(".pads .settles:not(.settles ~ *)"))
  tones = Set.of(notes_of(tab, all_but("")).map(note => note % 12)).size
  expect tab.is_visible("{tones}0 purrs") and tab.is_visible("Streak 1 · ×1")
  expect tab.is_visible(role(:img, "1 intentional and 0 sour, of 12 steps"))
  expect tab.count(css("[data-verdict=intentional]")) == 1
  expect tab.count(css("[data-verdict=ahead]")) == 11
}

test "the review's words go by the landings that were saved" {
  set_time_limit(120s)
  (saved, words) = each(
    (0, "Clearly a cat on a piano."),
    (7, "Daringly modern."),
    (9, "The critics are purring."),
    (12, "A born composer!"),
  )
  tab = start("Lullaby")
  _ = play_through(tab, saved)
  expect tab.is_visible("{saved} of 12 steps saved") and tab.texts(css(".review p")) == [words]
}

test "a piece's best is kept, and a worse or abandoned performance doesn't replace it" {
  set_time_limit(120s)
  tab = start("Lullaby")
  _ = play_through(tab, 7)
  (purrs, _) = tab.texts(css(".total strong"))[0].cut(' ')
  tab.click("Play Lullaby again")
  wait(81s)
  expect tab.is_visible(role(:img, "0 of 3 stars"))
  for button in ["Choose a piece", "Play Zoomies", "Pause", "Leave this piece"] {
    go_by(tab, button)
  }

  tab.reload()
  expect tab.texts(css(".record")).map(it => it.starts_with("Best")) == [true, false, false]
  expect tab.is_visible("Best: {purrs}") and tab.is_visible(role(:img, "1 of 3 stars"))
}

test "two tabs that play at once both keep their bests, and a better one replaces a worse" {
  set_time_limit(120s)
  first = start("Zoomies", frame_rate: 4)
  second = start("Lullaby", frame_rate: 4)
  wait(82s)
  first.click("Choose a piece")
  expect first.texts(css(".record")).map(it => it.starts_with("Best")) == [true, false, true]
  expect first.count(role(:img, "0 of 3 stars")) == 2

  second.click("Play Lullaby again")
  _ = play_through(second, 12)
  (purrs, _) = second.texts(css(".total strong"))[0].cut(' ')
  expect first.is_visible("Best: {purrs}") and first.is_visible(role(:img, "3 of 3 stars"))
}

test "more purrs are a new best even with fewer stars, and the stars are kept" {
  set_time_limit(120s)
  tab = start("Lullaby")
  tab.store(:local, "records", `{"by_piece":{"lullaby":{"stars":3,"purrs":1}}}`)
  _ = play_through(tab, 1)
  (purrs, _) = tab.texts(css(".total strong"))[0].cut(' ')
  tab.reload()
  expect tab.is_visible("Best: {purrs}") and tab.is_visible(role(:img, "3 of 3 stars"))
}
