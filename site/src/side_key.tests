import test_tabs { css }
import ./helpers { answer_with, open_at_naakalaal }

with test_tabs

test "the side key has the starters and this name's pieces, and counts the familiar ones" {
  tab = open_at_naakalaal()
  expect tab.texts(css("aside .tile")) == ["k", "n", "m", "r", "l", "aa"]
  expect tab.is_visible("5 of 87 pieces are familiar")

  answer_with(tab, "taakalaal")
  expect tab.is_visible("4 of 87 pieces are familiar")
  expect tab.count(css("aside .full")) == 1 + 1 + 3 + 3 + 4 + 4
  tab.reload()
  expect tab.is_visible("4 of 87 pieces are familiar")
}

test "spellings can be hidden, and stay hidden" {
  tab = open_at_naakalaal()
  tab.click("Hide spellings")
  tab.reload()
  expect tab.is_checked("Hide spellings")
  expect tab.texts(css("aside .tile")) == ["·", "·", "·", "·", "·", "·"]
}

test "weak pieces move to the front" {
  tab = open_at_naakalaal()
  answer_with(tab, "nikalaal")
  expect tab.texts(css("aside .tile"))[..2] == ["k", "aa"]
}
