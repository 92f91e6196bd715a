import test_tabs { BrowserTab, css, open_tab }
import ./helpers {
  answer_with, erase, open_after_answers, open_at_naakalaal, open_with_saved, saved_progress,
}

with test_tabs

fn open_after_five_names() -> BrowserTab {
  tab = open_after_answers([
    ("धाधा", "ghaaghaa"),
    ("धन", "jan"),
    ("धनिक", "ghainak"),
    ("प्रभा", "prabhaa"),
    ("कमला", "kamlaa"),
  ])
  tab.click("Progress")
  tab
}

test "the totals count names" {
  tab = open_after_five_names()
  expect tab.texts(css(".stats dd")) == ["5", "1", "5 of 87"]
  expect tab.texts(css(".slips b"))
    == ["2 names", "1 name", "0 names", "0 names", "1 name", "1 name", "0 names"]
  expect tab.texts(css(".slips li > span:first-child"))[..2]
    == ["Lookalike letters", "Drawn before, read after"]
  expect tab.attribute(css(".slips li:nth-child(2) .bar"), "style")?.contains("50%") == true
}

test "the misread pieces are listed, with the worst first" {
  tab = open_after_five_names()
  expect tab.texts(css("tbody td"))
    == ["consonant dh", "gh", "dhanik", "", "0", "3", "vowel sign i", "a", "dhanik", "", "0", "1"]
  tab.click("About the consonant dh")
  expect tab.texts(css("dialog figcaption")) == ["gh", "dh"]
}

test "seeing what isn't there is counted once for a name, and listed as it was typed" {
  tab = open_after_answers([("कमल", "komul")])
  tab.click("Progress")
  expect tab.texts(css(".slips li > span:first-child")).last() == "Seeing what isn't there"
  expect tab.texts(css(".slips b")) == List.filled(6, Text("0 names")) + ["1 name"]
  expect tab.texts(css("tbody .spelling")) == ["ko", "kamal", "mu", "kamal"]
}

test "progress that was saved with six kinds of slip still opens" {
  tab = open_with_saved(
    [
      `{"standings":{"met":[[{"letter":"dh"},{"level":2,"times_right":4,"times_misread":1}]]},`,
      `"names_read":6,"names_right":3,"names_by_slip":[["lookalike",1],["built_in_a",2]],`,
      `"last_taken_for":[[{"letter":"dh"},"gh"]]}`,
    ].join("")
  )
  tab.click("Progress")
  expect tab.texts(css(".stats dd")) == ["6", "3", "5 of 87"]
  expect tab.texts(css(".slips b"))
    == ["1 name", "0 names", "0 names", "0 names", "0 names", "2 names", "0 names"]
  expect tab.texts(css("tbody td")) == ["consonant dh", "gh", "—", "", "4", "1"]
  expect tab.attribute(css("tbody .meter"), "aria-label") == "Standing 2 of 4"
}

test "a new reader is told what will go here" {
  tab = open_tab("/")
  tab.click("Progress")
  expect tab.is_visible("None so far. Any piece that trips you up will be listed here.")
  expect tab.texts(css(".stats dd")) == ["0", "0", "5 of 87"] and tab.is_disabled("Start over")
}

test "starting over asks first, and then erases everything" {
  tab = open_at_naakalaal()
  answer_with(tab, "taakalaal")
  tab.click("Progress")
  tab.click("Start over")
  tab.press("escape")
  expect saved_progress(tab).names_read == 1

  erase(tab)
  expect saved_progress(tab).names_read == 0 and tab.is_visible("5 of 87 pieces are familiar")
  expect tab.value(css("#answer")) == ""
}

test "starting over leaves both switches as they were, after a reload too" {
  tab = open_at_naakalaal()
  tab.click("Device font")
  tab.click("Hide spellings")
  answer_with(tab, "taakalaal")
  tab.click("Progress")
  erase(tab)
  for _ in 0..2 {
    expect tab.is_checked("Device font") and tab.is_checked("Hide spellings")
    expect tab.is_visible("5 of 87 pieces are familiar")
    tab.reload()
  }
}
