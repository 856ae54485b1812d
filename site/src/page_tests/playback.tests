// A duet as it plays back.
import test_tabs { becomes_true, css, open_tab, role, wait }
import ../pitch { Note }
import ./support/helpers {
  all_but, is_named_truly, name_on_stage, note_at, notes_of, play_through, voices,
}
import ./support/setups { start }

with test_tabs

const current = "#chords [aria-current=true]"

test "the duet plays back with every chord that was played, by its name" {
  set_time_limit(120s)
  tab = start("Lullaby")
  played = play_through(tab, 12)
  expect tab.is_visible("100% intentional") and tab.is_visible(role(:img, "3 of 3 stars"))
  expect tab.texts(css("#chords strong")) == played and tab.is_visible("Pause")

  tab.click(css("#chords li:first-child button"))
  var replayed: List<Text> = [], before: List<Int> = []
  while tab.is_visible("Pause") {
    notes = notes_of(tab, all_but(""))
    if notes != before {
      name = name_on_stage(tab)
      expect tab.texts(css(".chord-name strong, {current} strong")) == [name, name]
      expect is_named_truly(tab)
      expect tab.texts(css("{current} .notes span"))
        == notes.sorted().map(it => pitch.name(Note(it)))
      replayed.push(name)
    }

    before = notes
    wait(250ms)
  }

  expect replayed == played
}

test "the review counts the landings that were saved, and the playback can be steered" {
  set_time_limit(120s)
  tab = start("Lullaby")
  _ = play_through(tab, 7)
  expect tab.is_visible("7 of 12 steps saved") and tab.is_visible("58% intentional")
  expect tab.is_visible(role(:img, "1 of 3 stars")) and tab.count(css(".stars .earned")) == 1

  tab.click(css("#chords li:first-child button"))
  tab.click("Pause")
  wait(5s)
  expect tab.count(css("li:first-child [aria-current=true]")) == 1
  tab.click(css("#chords li:last-child button"))
  expect tab.count(css("li:last-child [aria-current=true]")) == 1
  expect becomes_true(4s, () => tab.is_visible("Listen"))
  tab.click("Listen")
  expect tab.count(css("li:first-child [aria-current=true]")) == 1

  tab.click("Play Lullaby again")
  expect tab.is_visible("0 purrs") and notes_of(tab, all_but("")) == [76, 67, 60]
}

// Miso lands on A flat, which the horn settles. Then the cello steps into a clash and goes sour,
// and the clarinet leaps to C.
const duet = "/#duet=2tm__2tmi_2umi_2uoi_2u_i_Zu_i_"

test "each card plays from its own chord, and is marked if that clashes" {
  tab = open_tab(duet)
  tab.click("Mute")
  chords: List<(List<Int>, Bool)> = [
    ([76, 67, 60], false), ([76, 67, 60], true), ([76, 68, 60], false),
    ([76, 68, 62], true), ([76, 68, 62], false), ([84, 68, 62], false),
  ]
  for i, (pins, clashes) in chords {
    card = "#chords li:nth-child({i + 1}) button"
    tab.click(css(card))
    expect tab.attribute(css(card), "aria-current") == "true" and is_named_truly(tab)
    expect voices.map(voice => note_at(tab, ".pin.by-{voice}")) == pins
    expect (tab.count(css("{card}.clashing")) == 1) == clashes
  }
}

test "a silence has a card and a name, and leaves the pins where they were" {
  tab = open_tab("/#duet=2tm_______2tm__")
  tab.click("Mute")
  expect tab.texts(css("#chords strong")) == ["C", "Silence", "C"]
  tab.click(css("#chords li:nth-child(2) button"))
  expect tab.texts(css(".chord-name > *")) == ["Silence"]
  expect voices.map(voice => note_at(tab, ".pin.silent.by-{voice}")) == [76, 67, 60]
}

test "hiding the tab stops a playback where it is" {
  tab = open_tab(duet)
  tab.click("Mute")
  tab.click("Listen")
  wait(1s)
  tab.hide()
  tab.show()
  wait(5s)
  expect tab.is_visible("Listen") and tab.count(css("li:nth-child(2) [aria-current=true]")) == 1
}

test "playing again is the same piece again" {
  set_time_limit(120s)
  tab = start("Promenade", frame_rate: 4)
  wait(85s)
  tab.click("Play Promenade again")
  expect tab.count(css("[data-verdict=ahead]")) == 18
}
