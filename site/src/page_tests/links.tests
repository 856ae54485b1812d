// Links to duets.
import test_tabs { css, open_tab, role, wait }
import ./support/helpers { all_but, marks_in, notes_of }
import ./support/setups { start }

with test_tabs

test "a copied link opens the same chords for a friend" {
  set_time_limit(120s)
  tab = start("Lullaby")
  tab.set_frame_rate(4)
  tab.press("z")
  wait(81s)
  tab.click("Copy link")
  (_, duet) = (tab.copied() else "").cut('#')
  friend = open_tab("/#{duet else ""}", browser: "friend")
  expect friend.texts(css("#chords li")) == tab.texts(css("#chords li"))
  expect friend.count(css("#chords li")) > 12 and friend.count(css(".total")) == 0
}

test "a duet from a link waits to be played, and can be left for good" {
  tab = open_tab("/#duet=2tm__2tmi_2umi_")
  expect tab.texts(css("#chords li")) == ["C C G E", "A♭aug + G A♭ C G E", "A♭aug A♭ C A♭ E"]
  wait(3s)
  expect notes_of(tab, all_but("")) == [76, 67, 60]
  tab.click("Mute")
  tab.click("Listen")
  wait(1500ms)
  expect notes_of(tab, all_but("")) == [76, 68, 60, 56]
  tab.click("Accompany a kitten yourself")
  tab.reload()
  expect tab.is_visible("Play Lullaby")
}

test "a damaged link says so, and leaves the menu" {
  tab = open_tab("/#duet=2tm")
  expect tab.has_text(css(".toast"), "chewed") and tab.is_visible("Play Lullaby")
}

test "a link that's opened in the middle of a piece abandons it, and sets no record" {
  tab = start("Zoomies", frame_rate: 4)
  wait(2s)
  tab.visit("/#duet=2tmi_")
  wait(90s)
  expect tab.texts(css("#chords strong")) == ["A♭aug + G"] and tab.count(css(".total")) == 0
  tab.click("Accompany a kitten yourself")
  expect not tab.texts(css(".record")).any(it => it.starts_with("Best"))
}

test "going back from a link returns to the menu" {
  tab = open_tab("/")
  tab.visit("/#duet=2tm__")
  tab.back()
  expect tab.is_visible("Play Lullaby")
}

test "an address shows the same duet, or the menu, however it's reached" {
  addresses: List<Text> = ["/#", "/#top", "/#duet=2tm", "/#duet=2tm__", "/#duet=2tmi_2umi_"]
  (from, to) = (addresses[each(0..5)], addresses[each(0..5)])
  tab = open_tab(from)
  tab.visit(to)
  shown = css("#chords li, .pieces button")
  expect tab.texts(shown) == open_tab(to).texts(shown) and tab.count(shown) > 0
}

test "a link from before there were wishes has no marks, and a newer one has its own" {
  expect marks_in(open_tab("/#duet=2tm__2tmi_2umi_")) == ["", "", ""]
  tab = open_tab("/#duet=2tm__S3rmv_3vmv_M2vmv_")
  expect marks_in(tab) == ["", "sun", "", "moon"]
  expect tab.is_visible(role(:img, "Granted a moonlit wish"))
  tab.visit("/#duet=2tm__M3rmv_")
  expect tab.has_text(css(".toast"), "chewed") and tab.is_visible("Play Lullaby")
}
