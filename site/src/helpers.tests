// What the page tests share: the ways to open the page, the steps, and the ways to read it back.
import json
import test_tabs { BrowserTab, css, open_tab }
import ./rules/helpers { all_at_three }
import ./rules/pieces { Piece }
import ./rules/progress { Progress }
import ./rules/words { Word }
import ./wording/tips { title_of }

// A test's random numbers are the same on every run, so a new reader's first name is known.
pub fn open_at_naakalaal() -> BrowserTab {
  tab = open_tab("/")
  expect shown_word(tab).text() == "नाकलाल"
  tab
}

// Opens "Your names" for a new reader, who has just pasted `text`.
pub fn open_with_pasted(text: Str) -> BrowserTab {
  tab = open_at_naakalaal()
  paste(tab, text)
  tab
}

// Opens the page with `text` as its saved progress, which needn't be readable.
pub fn open_with_saved(text: Str) -> BrowserTab {
  tab = open_tab("/")
  load_saved(tab, text)
  tab
}

// Opens the page for a reader who has met just these pieces, and stands at 3 in each.
pub fn open_at_three_in(pieces: [Piece]) -> BrowserTab {
  open_with_saved(json.encode(Progress { standings: all_at_three(pieces) }))
}

// Opens the page for a reader who has given these answers to these names in the drill.
pub fn open_after_answers(answers: [(Text, Text)]) -> BrowserTab {
  tab = open_tab("/")
  save_progress_after(tab, answers)
  tab
}

// Puts `text` in the place of the saved progress, and loads the page again.
pub fn load_saved(tab: BrowserTab, text: Str) {
  tab.store(:local, "progress", text)
  tab.reload()
}

// Adds these answers to these names to the saved progress, and loads the page again.
pub fn save_progress_after(tab: BrowserTab, answers: [(Text, Text)]) {
  var progress = saved_progress(tab)
  for (word, answer) in answers { _ = progress.record_answer(Word.of(word), answer, :drill) }
  load_saved(tab, json.encode(progress))
}

pub fn answer_with(tab: BrowserTab, text: Str) {
  tab.type(css("#answer"), text)
  tab.press("enter")
}

pub fn paste(tab: BrowserTab, text: Str) {
  tab.click("Your names")
  tab.type(css("#pasted"), text)
  tab.click("Read these names")
}

// Goes on to the next name without answering this one.
pub fn skip_name(tab: BrowserTab) {
  tab.click("Show me")
  tab.click("Next name")
}

// Asks for a name with `piece`, from whichever screen is showing.
pub fn ask_to_practise(tab: BrowserTab, piece: Piece) {
  tab.click("About the {title_of(piece)}")
  tab.click("Read a name with it")
}

// Starts over and says yes, from "Progress".
pub fn erase(tab: BrowserTab) {
  tab.click("Start over")
  tab.click("Erase my progress")
}

// The name on the form, read back from the syllables that are drawn there.
pub fn shown_word(tab: BrowserTab) -> Word {
  Word.of(tab.attribute(css(".name svg"), "aria-label") else panic("no name is drawn"))
}

pub fn saved_progress(tab: BrowserTab) -> Progress {
  json.decode<Progress>(tab.stored(:local, "progress") else "\{}")
}
