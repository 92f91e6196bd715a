import test_tabs { BrowserTab, css }
import ./helpers { answer_with, open_at_naakalaal }

with test_tabs

test "each piece is shown with what was typed for it, and how its standing moved" {
  tab = open_at_naakalaal()
  answer_with(tab, "taakalaal")
  expect tab.texts(css(".expected")) == ["n", "aa", "k", "a", "l", "aa", "l", "(a)"]
  expect tab.texts(css(".typed")) == ["✗ t", "✓ aa", "✓ k", "✓ a", "✓ l", "✓ aa", "✓ l", "✓"]
  expect tab.texts(css(".change")) == ["−2", "+1", "+1", "+1"]
  expect tab.texts(css(".box.misread .expected")) == ["n", "aa"]
  expect tab.attribute(css(".fell .meter"), "aria-label") == "Standing 1 of 4"
  expect tab.count(css(".fell .full")) == 1 and tab.count(css(".fell .lost")) == 2
}

// The changes that are shown in each of the four syllables.
fn changes_by_syllable(tab: BrowserTab) -> List<Text> {
  List.filled_by(4, at => tab.texts(css(".box:nth-child({at + 1}) .change small")).join(" "))
}

test "a piece that's in a name twice shows its change once, under the first copy misread" {
  tab = open_at_naakalaal()
  (answer, changes): (Str, List<Text>) = each(
    ("naavalil", ["+1", "", "+1 −2", ""]),
    ("nikalil", ["+1 −2", "+1", "+1", ""]),
    ("naakalaat", ["+1 +1", "+1", "", "−2"]),
  )
  answer_with(tab, answer)
  expect changes_by_syllable(tab) == changes
  expect tab.count(css(".wrong .fell")) == 1 and tab.count(css(".change")) == 4
}

test "the final vowel earns the same whether it's typed or not" {
  tab = open_at_naakalaal()
  answer_with(tab, each("naakalaal", "Naakalaala"))
  expect tab.is_visible("Read correctly")
  expect tab.texts(css(".change")) == ["+1", "+1", "+1", "+1"]
}

test "letters that are missing or extra are shown where they fell" {
  tab = open_at_naakalaal()
  answer_with(tab, "sanaaklaalaji")
  expect tab.is_visible("Nearly, and no piece was misread")
  expect tab.texts(css(".wrong .typed")) == ["✗ sa", "✗ –", "✗ ji"]
  expect tab.texts(css(".change")) == ["+1", "+1", "+1", "+1"]
}

test "a letter with an imagined sign is crossed and highlighted" {
  tab = open_at_naakalaal()
  answer_with(tab, "naakolaal")
  expect tab.texts(css(".wrong .typed")) == ["✗ k", "✗ o"]
  expect tab.count(css(".name .lit")) == 1 and tab.attribute(css(".name .lit"), "data-text") == "क"
  expect tab.texts(css(".notes h4")) == ["Seeing what isn't there"]
}

test "a letter with an imagined consonant is crossed, and its syllable is highlighted" {
  tab = open_at_naakalaal()
  answer_with(tab, "nraakalaal")
  expect tab.texts(css(".wrong .typed")) == ["✗ n", "✗ r"] and tab.texts(css(".fell")) == ["−2"]
  expect tab.count(css(".name .lit")) == 1 and tab.attribute(css(".name .lit"), "data-text") == "ना"
  expect tab.texts(css(".notes h4")) == ["Seeing what isn't there"]
}

test "each typed letter is shown once, even where it was imagined on another" {
  tab = open_at_naakalaal()
  answer = each("nraakolaal", "snaakrolaal")
  answer_with(tab, answer)
  expect tab.texts(css(".typed")).join("").replace("✓", "").replace("✗", "").replace(" ", "")
    == answer
  expect tab.texts(css(".box.misread .expected")) == ["n", "aa", "k", "a"]
}

test "a reader who stops early gets a cross only under what they left out" {
  tab = open_at_naakalaal()
  answer_with(tab, each("naaka", "naak"))
  expect tab.texts(css(".typed")) == ["✓ n", "✓ aa", "✓ k", "✓ a", "✗ –", "✗ –", "✗ –", "✓"]
}

test "a name that's skipped is taken apart without marks" {
  tab = open_at_naakalaal()
  tab.click("Show me")
  expect tab.count(css(".expected")) == 8 and tab.count(css(".typed, .change")) == 0
}

test "a piece is introduced until it has been read once" {
  tab = open_at_naakalaal()
  expect tab.texts(css(".new-pieces b")) == ["n", "aa", "k", "l"]
  answer_with(tab, "naakalaal")
  tab.click("Next name")
  introduced = tab.texts(css(".new-pieces b"))
  expect introduced.has("ii") and not introduced.any(spelling => spelling is "n" | "aa" | "k" | "l")
}
