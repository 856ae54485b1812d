import test_tabs { becomes_true, css, role, wait }
import ./helpers { all_but, is_named_truly, name_on_stage, notes_of, play_through, start }

with test_tabs

const current = "#chords [aria-current=true]"

test "the duet plays back with every chord that was played, by its name" {
  set_time_limit(120s)
  tab = start("Lullaby")
  played = play_through(tab, 12)
  expect tab.is_visible("100% intentional") and tab.is_visible(role(:img, "3 of 3 stars"))
  expect tab.texts(css("#chords strong")) == played and tab.is_visible("Pause")

  tab.click(css("#chords li:first-child button"))
  var replayed: List<Text> = [], before: List<Int> = []
  while tab.is_visible("Pause") {
    notes = notes_of(tab, all_but(""))
    if notes != before {
      name = name_on_stage(tab)
      expect tab.texts(css(".chord-name strong, {current} strong")) == [name, name]
      expect is_named_truly(tab)
      expect tab.texts(css("{current} .notes span"))
        == notes.sorted().map(it => pitch.name(pitch.Note(it)))
      replayed.push(name)
    }

    before = notes
    wait(250ms)
  }

  expect replayed == played
}

test "the review counts the steps that were saved, and the playback can be steered" {
  set_time_limit(120s)
  tab = start("Lullaby")
  _ = play_through(tab, 7)
  expect tab.is_visible("7 of 12 steps saved") and tab.is_visible("58% intentional")
  expect tab.is_visible(role(:img, "1 of 3 stars")) and tab.count(css(".stars .earned")) == 1

  tab.click(css("#chords li:first-child button"))
  tab.click("Pause")
  wait(5s)
  expect tab.count(css("li:first-child [aria-current=true]")) == 1
  tab.click(css("#chords li:last-child button"))
  expect tab.count(css("li:last-child [aria-current=true]")) == 1
  expect becomes_true(4s, () => tab.is_visible("Listen"))
  tab.click("Listen")
  expect tab.count(css("li:first-child [aria-current=true]")) == 1

  tab.click("Play Lullaby again")
  expect tab.is_visible("0 purrs") and notes_of(tab, all_but("")) == [76, 67, 60]
}
