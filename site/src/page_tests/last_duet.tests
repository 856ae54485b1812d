// The duet that's kept in the browser.
import test_tabs { BrowserTab, css, role, wait }
import ./support/helpers { all_but, go_by, notes_of, play_through }
import ./support/setups { open_with, short_duet, start }

with test_tabs

const offer = "Hear your last duet"

// The chords that a playback lists, and the link that it copies.
fn duet_in(tab: BrowserTab) -> (List<Text>, Text?) {
  tab.click("Copy link")
  (tab.texts(css("#chords li")), tab.copied())
}

// Goes from the menu to the last duet, and back.
fn last_duet_in(tab: BrowserTab) -> (List<Text>, Text?) {
  go_by(tab, offer)
  duet = duet_in(tab)
  go_by(tab, "Choose a piece")
  duet
}

test "the last duet outlasts an unfinished piece, a friend's link and a reload, until the next" {
  set_time_limit(120s)
  tab = start("Lullaby")
  played = play_through(tab, 12)
  lullaby = duet_in(tab)
  wait(1s)
  go_by(tab, "Choose a piece")
  records = (tab.texts(css(".record")), tab.stored(:local, "records"))

  go_by(tab, "Play Zoomies")
  wait(10s)
  for button in ["Pause", "Leave this piece"] { go_by(tab, button) }
  tab.visit("/#duet=2tmi_")
  go_by(tab, "Accompany a kitten yourself")
  go_by(tab, "Play Promenade")
  wait(10s)
  tab.reload()
  tab.click("Mute")
  expect last_duet_in(tab) == lullaby

  go_by(tab, offer)
  expect tab.texts(css("#chords strong")) == played
  tab.click("Listen")
  wait(60s)
  go_by(tab, "Choose a piece")
  expect (tab.texts(css(".record")), tab.stored(:local, "records")) == records

  tab.click("Play Zoomies")
  wait(83s)
  zoomies = duet_in(tab)
  go_by(tab, "Choose a piece")
  expect zoomies != lullaby and last_duet_in(tab) == zoomies
}

test "the last duet waits for Listen, and has no review" {
  tab = open_with("last_duet", short_duet)
  go_by(tab, offer)
  expect tab.texts(css("#chords li")) == ["C C G E", "A♭aug + G A♭ C G E", "A♭aug A♭ C A♭ E"]
  expect tab.texts(css(".review h2, .total")) == ["Your last duet"]
  expect tab.texts(css(".controls button")) == ["Listen", "Copy link", "Choose a piece"]
  wait(3s)
  expect notes_of(tab, all_but("")) == [76, 67, 60]
  tab.click("Listen")
  wait(1750ms)
  expect notes_of(tab, all_but("")) == [76, 68, 60, 56]
}

test "with no duet that can be read, the records show and none is offered" {
  tab = open_with("records", `{"by_piece":{"lullaby":{"stars":3,"purrs":1230}}}`)
  tab.store(:local, "last_duet", short_duet)
  expect tab.is_visible(offer)

  // The last four are cut short, have the clarinet off its rail, have kittens that clash, and have
  // a moon on a major chord.
  damaged: List<Text?> = [
    none, "", "\{\"let", "[1]", `{}`, `{"letters":7}`, `{"letters":"2t♯"}`, `{"letters":"2tm__2t"}`,
    `{"letters":"atm__"}`, `{"letters":"___ab"}`, `{"letters":"M2tmy_"}`,
  ]
  for saved in damaged {
    tab.store(:local, "last_duet", saved)
    tab.reload()
    expect tab.is_visible("Best: 1,230") and tab.is_visible(role(:img, "3 of 3 stars"))
    expect not tab.is_visible(offer) and tab.count(css(".toast, .notices")) == 0
  }
}

test "a finished piece replaces a damaged duet" {
  set_time_limit(120s)
  tab = open_with("last_duet", "chewed")
  tab.click("Play Lullaby")
  wait(82s)
  lullaby = duet_in(tab)
  go_by(tab, "Choose a piece")
  expect last_duet_in(tab) == lullaby
}

test "of two tabs that play at once, the one that ends last is kept, and a playback isn't cut off" {
  set_time_limit(120s)
  listener = open_with("last_duet", short_duet)
  go_by(listener, offer)
  _ = start("Zoomies", frame_rate: 4)
  later = start("Promenade", frame_rate: 4)
  wait(84s)
  expect listener.count(css("#chords li")) == 3
  go_by(listener, "Choose a piece")
  expect last_duet_in(listener) == duet_in(later)
}

test "a friend's link that's opened over the last duet is the friend's, and leaves it kept" {
  tab = open_with("last_duet", short_duet)
  go_by(tab, offer)
  tab.visit("/#duet=2tmi_")
  expect tab.is_visible("A duet for you") and tab.count(css("#chords li")) == 1
  tab.back()
  expect last_duet_in(tab).0.size == 3
}
