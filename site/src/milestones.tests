import test_tabs { css }
import ./helpers { answer_with, open_after_answers, shown_word }
import ./rules/drills { plainest_syllable }
import ./rules/pieces { all_pieces }

with test_tabs

test "reading the last weak piece for the third time finishes the course" {
  syllables =
    all_pieces.filter(piece => piece != :letter(:jh)).map(piece => plainest_syllable(piece, :m))
  once = syllables.map(syllable => (syllable.text(), syllable.spelling()))
  tab = open_after_answers(once + once + once)

  for _ in 0..2 {
    answer_with(tab, shown_word(tab).spelling())
    expect tab.count(css(".milestone")) == 0
    tab.click("Next name")
  }

  answer_with(tab, shown_word(tab).spelling())
  expect tab.texts(css(".milestone b")) == ["The consonant jh is now familiar."]
  expect tab.has_text(css(".milestone"), "That's all 87 pieces.")
  tab.click("Next name")
  expect tab.is_visible("87 of 87 pieces are familiar") and tab.is_focused(css("#answer"))
}
