// The dialog that explains the game.
import test_tabs { css, wait }
import ../luck { Luck }
import ./support/setups { start, wishing, wishing_luck }

with test_tabs

test "the help pauses the piece, and marks the distances that clash" {
  tab = start("Lullaby")
  tab.click("How it works")
  expect tab.texts(css(".ruler .harsh")).map(it => it.cut(' ').0.to_int() else 0)
    == [1, 2, 6, 11, 13, 18, 23, 25, 30, 35]
  wait(10s)
  tab.click("Got it")
  expect tab.is_visible("Paused") and tab.count(css(".key.by-miso")) == 0
}

test "at any width, the help shows the keys of each voice in the order of its arrows" {
  tab = start("Lullaby")
  tab.resize(each(360, 800, 1280), 700)
  tab.click("How it works")
  expect tab.texts(css("dialog .keys li")).map(line => line.replace(" ", ""))
    == ["ClarinetQWER", "HornASDF", "CelloZXCV"]
}

test "the help explains wishes" with Luck = wishing_luck {
  tab = wishing()
  tab.click("How it works")
  expect tab.is_visible("Wishes") and tab.has_text(css("dialog"), "follow its suns or moons")
}

test "the help mentions Oops and its key" {
  tab = start("Lullaby")
  tab.click("How it works")
  expect tab.has_text(css("dialog"), "press Oops, or Backspace")
}
