import test_tabs { css, open_tab, role }
import ./helpers {
  answer_with, open_after_answers, open_at_naakalaal, open_with_saved, ask_to_practise,
  saved_progress, shown_word, skip_name,
}
import ./rules/pieces { Piece }
import ./rules/words { Word }

with test_tabs

test "a name can be answered, and the next one reached, with Enter alone" {
  tab = open_tab("/")
  first = shown_word(tab)
  expect first.has(:letter(:k)) and tab.is_focused(css("#answer"))
  answer_with(tab, first.spelling())
  expect tab.is_visible("Read correctly") and tab.count(css(".highlight")) == 0
  expect tab.texts(css(".reading")) == [first.spelling()]

  tab.press("enter")
  expect shown_word(tab) != first
  expect tab.value(css("#answer")) == "" and tab.is_focused(css("#answer"))
  expect saved_progress(tab).names_read == 1
}

test "a name that's asked for from the side key can be typed at once" {
  tab = open_tab("/")
  ask_to_practise(tab, :letter(:k))
  expect tab.is_focused(css("#answer"))
}

test "holding Enter down doesn't skip the verdict" {
  tab = open_tab("/")
  tab.type(css("#answer"), shown_word(tab).spelling())
  tab.key_down("enter")
  tab.key_repeat("enter")
  expect tab.is_visible("Read correctly") and saved_progress(tab).names_read == 1
}

test "an answer that's blank or outside the key isn't marked, and can be mended" {
  tab = open_tab("/")
  tab.click("Check")
  expect tab.texts(role(:alert)) == ["Type the name first, or choose “Show me”."]
  answer_with(tab, "laxmi")
  expect tab.texts(role(:alert)) == ["The key has no “x”. Nothing has been marked yet."]
  expect tab.value(css("#answer")) == "laxmi" and saved_progress(tab).names_read == 0
  expect tab.stored(:local, "progress") is none

  tab.type(css("#answer"), shown_word(tab).spelling())
  expect tab.count(role(:alert)) == 0
  tab.click("Check")
  expect tab.is_visible("Read correctly")
}

test "a stray dot, a lone c and too long an answer are each refused with a reason, and save nothing" {
  tab = open_tab("/")
  (typed, alert) = each(
    (
      "ra.m",
      "A dot only goes before t, th, d, dh, n, sh, r, rh, kh or g. Nothing has been marked yet.",
    ),
    ("cand", "The key has “ch” and “chh”, but no “c” by itself. Nothing has been marked yet."),
  )
  answer_with(tab, typed)
  expect tab.texts(role(:alert)) == [alert]
  answer_with(tab, "k".repeat(41))
  expect tab.texts(role(:alert)) == ["No name here takes more than 40 letters."]
  expect tab.stored(:local, "progress") is none
}

test "spaces don't matter, wherever they are and however many" {
  tab = open_at_naakalaal()
  answer_with(tab, each("na akala al", "naakalaal\u{a0}", "naakalaal{" ".repeat(40)}"))
  expect tab.is_visible("Read correctly") and saved_progress(tab).names_right == 1
}

test "asking to be shown the answer changes no standing" {
  tab = open_tab("/")
  tab.type(css("#answer"), "bha")
  tab.click("Show me")
  expect tab.texts(css(".reading")) == [shown_word(tab).spelling()]
  expect tab.stored(:local, "progress") is none
  tab.click("Next name")
  expect tab.value(css("#answer")) == ""
}

test "answers in two tabs are both counted" {
  (one, other) = (open_tab("/"), open_tab("/"))
  answer_with(one, shown_word(one).spelling())
  answer_with(other, shown_word(other).spelling())
  expect saved_progress(one).standings.level(:letter(:k)) == 2
}

// The syllables of `word` that have `piece` in them.
fn syllables_with(word: Word, piece: Piece) -> List<Text> {
  word.syllables.filter(syllable => syllable.has(piece)).map(syllable => syllable.text())
}

test "a lookalike is explained, and its whole syllable is highlighted" {
  tab = open_tab("/")
  word = shown_word(tab)
  answer_with(tab, word.spelling().replace("k", "ph"))
  expect tab.texts(css(".notes h4")) == ["Lookalike letters"]
  expect tab.texts(css(".notes figcaption")) == ["k", "ph"] and tab.count(css(".ring")) == 2

  lit = syllables_with(word, :letter(:k))
  expect tab.count(css(".highlight")) == lit.size and tab.count(css(".lit")) == lit.size
  for text in lit { expect tab.count(css(".lit[data-text='{text}']")) > 0 }
}

test "a lookalike's note says what the name has and what was typed, in that order" {
  tab = open_at_naakalaal()
  answer_with(tab, "naavalil")
  expect tab.texts(css(".notes p"))[0].starts_with("The name has “k” where you typed “v”.")
  expect tab.texts(css(".notes li:first-child figcaption")) == ["k", "v"]
}

test "in the device's font, a misread vowel sign is highlighted with its consonant" {
  tab = open_at_naakalaal()
  tab.click("Device font")
  answer_with(tab, "nikalaal")
  expect tab.texts(css(".printed .syllable")) == ["ना", "क", "ला", "ल"]
  expect tab.texts(css(".printed .lit")) == ["ना"]
}

test "a cluster and the i that's drawn before it are lit together, whichever was misread" {
  lessons: List<(Text, Text)> = [("स्ति", "sti")]
  tab = open_after_answers(lessons + lessons + lessons + [("मनरला", "papapapuu")])
  for _ in 0..40 {
    if syllables_with(shown_word(tab), :sign(:i)) == ["स्ति"] { break }
    skip_name(tab)
  }

  word = shown_word(tab)
  expect syllables_with(word, :sign(:i)) == ["स्ति"]
  answer_with(tab, word.spelling().replace("sti", each("ti", "ista")))
  expect tab.count(css(".name .lit")) == 1 and tab.count(css(".highlight")) == 1
  expect tab.attribute(css(".name .lit"), "data-text") == "स्ति"

  // Its strokes are the half s, the t and the sign, and together they're 76 + 84 + 34 wide.
  expect tab.count(css(".name .lit path")) == 3
  expect tab.attribute(css(".highlight"), "width") == "194"
  tab.click("Device font")
  expect tab.texts(css(".printed .lit")) == ["स्ति"]
}

test "every screen fits a phone, even with a long wrong answer" {
  tab = open_tab("/")
  tab.resize(340, 700)
  answer_with(tab, each("chh".repeat(13), "{"m".repeat(31)}naakalaal", "aa".repeat(20)))
  for screen in ["Read names", "Your names", "Spelling key", "Progress"] {
    tab.click(screen)
    expect not tab.overflows_horizontally(css("html"))
    expect not tab.overflows_horizontally(css("[role=tablist]"))
  }
}

test "saved progress that's damaged gives a fresh start" {
  tab = open_with_saved(`{"names_read": -3}`)
  answer_with(tab, shown_word(tab).spelling())
  expect saved_progress(tab).names_read == 1
}

test "nothing that's clicked or typed breaks the page" {
  set_time_limit(120s)
  tab = open_tab("/")
  expect tab.run_random_steps(60) succeeds
}

test "the highlight covers the syllable from its consonant to its vowel sign" {
  tab = open_at_naakalaal()
  answer_with(tab, "naakaliil")

  // The first two syllables are 120 and 112 wide, and "l" is 104 before its sign adds 34.
  expect tab.attribute(css(".highlight"), "x") == "232"
  expect tab.attribute(css(".highlight"), "width") == "138"
  expect tab.attribute(css(".name .lit"), "transform") == "translate(232)"
  expect tab.count(css(".name .lit path")) == 2
}

test "the second half of a double click doesn't skip the verdict" {
  tab = open_at_naakalaal()
  tab.resize(1280, 800)
  tab.double_click("Show me")
  expect tab.texts(css(".reading")) == ["naakalaal"]
}
