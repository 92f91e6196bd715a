import json
import test_tabs { BrowserTab, css, open_tab }
import ./rules/helpers { all_at_three }
import ./rules/pieces { Piece }
import ./rules/progress { Progress }
import ./rules/words { Word }

// The name on the form, read back from the syllables that are drawn there.
pub fn shown_word(tab: BrowserTab) -> Word {
  Word.of(tab.attribute(css(".name svg"), "aria-label") else panic("no name is drawn"))
}

// A test's random numbers are the same on every run, so a new reader's first name is known.
pub fn open_at_naakalaal() -> BrowserTab {
  tab = open_tab("/")
  expect shown_word(tab).text() == "नाकलाल"
  tab
}

pub fn answer_with(tab: BrowserTab, text: Str) {
  tab.type(css("#answer"), text)
  tab.press("enter")
}

pub fn saved_progress(tab: BrowserTab) -> Progress {
  json.decode<Progress>(tab.stored(:local, "progress") else "\{}")
}

// Adds these answers to these words to the saved progress, and loads the page again.
pub fn save_progress_after(tab: BrowserTab, answers: [(Text, Text)]) {
  var progress = saved_progress(tab)
  for (word, answer) in answers { _ = progress.record_answer(Word.of(word), answer) }
  tab.store(:local, "progress", json.encode(progress))
  tab.reload()
}

// Opens the page for a reader who has met just these pieces, and stands at 3 in each.
pub fn open_knowing(pieces: [Piece]) -> BrowserTab {
  tab = open_tab("/")
  tab.store(:local, "progress", json.encode(Progress { standings: all_at_three(pieces) }))
  tab.reload()
  tab
}

pub fn paste(tab: BrowserTab, text: Str) {
  tab.click("Your names")
  tab.type(css("#pasted"), text)
  tab.click("Read these names")
}
