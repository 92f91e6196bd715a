import json
import test_tabs { BrowserTab, css }
import ./rules/progress { Progress }
import ./rules/words { Word }

// The name on the form, read back from the syllables that are drawn there.
pub fn shown_word(tab: BrowserTab) -> Word {
  Word.of(tab.attribute(css(".name svg"), "aria-label") else panic("no name is drawn"))
}

pub fn answer_with(tab: BrowserTab, text: Str) {
  tab.type(css("#answer"), text)
  tab.press("enter")
}

pub fn saved_progress(tab: BrowserTab) -> Progress {
  json.decode<Progress>(tab.stored(:local, "progress") else "\{}")
}
