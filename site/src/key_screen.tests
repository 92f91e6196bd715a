import test_tabs { css, open_tab, role }
import ./helpers { answer_with, open_after_answers, open_at_naakalaal, ask_to_practise, shown_word }

with test_tabs

test "the key lists every piece in its group" {
  tab = open_tab("/")
  tab.click("Spelling key")
  expect tab.texts(css(".group-signs .tile"))
    == ["aa", "i", "ii", "u", "uu", "e", "ai", "o", "au", "ri", "n", "n"]
  expect tab.count(css(".group-consonants .tile")) == 38
  expect tab.count(css(".group-vowels .tile")) == 11
  expect tab.count(css(".group-clusters .tile")) == 26
  expect tab.count(css(".tile.unmet")) == 87 - 5
  expect tab.texts(css(".rules b")) == ["kamal", "kiran", "prabhaa", "pa.tel"]
}

test "the key says which other spellings may be typed" {
  tab = open_tab("/")
  tab.click("Spelling key")
  expect tab.is_visible(
    "Capitals and spaces don't matter. You may also type “ee” for “ii”, “oo” for “uu”, “w” for “v”, “f” for “ph”."
  )
}

test "the page of a piece that hasn't been met says whether it was lent" {
  (piece, record) = each(("m", "One of the pieces that you start with."), ("k", "Not met yet."))
  tab = open_tab("/")
  tab.click("Spelling key")
  tab.click("About the consonant {piece}")
  expect tab.texts(css(".record")) == [record]
}

test "a half-typed answer outlasts a look at the key" {
  tab = open_at_naakalaal()
  tab.type(css("#answer"), "naa")
  tab.click("Spelling key")
  tab.click("Read names")
  expect shown_word(tab).text() == "नाकलाल" and tab.value(css("#answer")) == "naa"
}

test "a piece's page has its record and its lookalikes" {
  tab = open_at_naakalaal()
  answer_with(tab, "taakalaal")
  tab.click("Spelling key")
  tab.click("About the consonant n")
  expect tab.texts(css(".record")) == ["Still weak. Read correctly in 0 names, and misread in 1."]
  expect tab.texts(css("dialog figcaption")) == ["t", "n", "m", "n"]
  tab.press("escape")
  expect tab.count(role(:dialog)) == 0
}

test "any piece can be practised at once" {
  tab = open_tab("/")
  tab.type(css("#answer"), "naa")
  tab.click("Spelling key")
  ask_to_practise(tab, :cluster(:ksh))
  expect shown_word(tab).has(:cluster(:ksh)) and tab.count(role(:dialog)) == 0
  expect tab.value(css("#answer")) == "" and tab.is_focused(css("#answer"))
}

test "a sign can't be practised until some consonant is familiar" {
  tab = open_after_answers([("मनरल", "kakakak")])
  expect shown_word(tab).syllables
    .all(syllable => syllable.base == shown_word(tab).syllables[0].base)
  tab.click("About the vowel sign aa")
  expect tab.is_disabled("Read a name with it")
  tab.click("Close")
  ask_to_practise(tab, :letter(:r))
  expect shown_word(tab).has(:letter(:r))
}
