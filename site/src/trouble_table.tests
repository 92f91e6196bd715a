import test_tabs { BrowserTab, css, open_tab }
import ./helpers {
  answer_with, erase, load_saved, open_after_answers, open_at_naakalaal, paste, ask_to_practise,
  save_progress_after, saved_progress, shown_word,
}

with test_tabs

// A piece's "Last taken for", "Last misread in" and "Misread". The name is read back from its
// drawing, with brackets around each syllable that's highlighted.
fn row_for(tab: BrowserTab, piece: Str) -> Text {
  tab.click("Progress")
  row = "tr:has([aria-label='About the {piece}'])"
  var drawn = ""
  for place in 1..=tab.count(css("{row} .syllable")) {
    syllable = "{row} .syllable:nth-of-type({place})"
    text = tab.attribute(css(syllable), "data-text") else panic("a syllable has its text")
    drawn.add(if tab.count(css("{syllable}.lit")) == 1 { "[{text}]" } else { text })
  }

  cells = tab.texts(css("{row} td"))
  "{cells[1]} | {"{drawn} {cells[2]}".trim()} | {cells[5]}"
}

fn names_in_order(tab: BrowserTab) -> List<Text> { tab.texts(css("tbody td:nth-child(3)")) }

test "each row shows the name with only its own slip highlighted, after a reload too" {
  tab = open_at_naakalaal()
  if each(false, true) { tab.click("Device font") }
  answer_with(tab, "naavalil")
  for _ in 0..2 {
    expect row_for(tab, "consonant k") == "v | ना[क]लाल naakalaal | 1"
    expect row_for(tab, "vowel sign aa") == "i | नाक[ला]ल naakalaal | 1"
    expect tab.texts(css("tbody .piece")) == ["consonant k", "vowel sign aa"]
    expect tab.texts(css("th"))
      == ["Piece", "Last taken for", "Last misread in", "Standing", "Read correctly", "Misread"]
    tab.reload()
  }
}

test "the note, the pieces and the table all say f if f was typed, and ph if ph was" {
  tab = open_at_naakalaal()
  typed = each("f", "ph")
  answer_with(tab, "naa{typed}alaal")
  expect tab.texts(css(".notes h4")) == ["Lookalike letters"]
  expect tab.texts(css(".notes p"))[0].starts_with("The name has “k” where you typed “{typed}”.")
  expect tab.texts(css(".wrong .typed")) == ["✗ {typed}"]
  for _ in 0..2 {
    expect row_for(tab, "consonant k") == "{typed} | ना[क]लाल naakalaal | 1"
    expect tab.texts(css("tbody .piece")) == ["consonant k"]
    tab.reload()
  }
}

test "a name is replaced by the next misreading, and by no other answer" {
  set_time_limit(120s)
  tab = open_after_answers([("कमल", "vamal"), ("नकल", "naphal")])
  kept = "ph | न[क]ल nakal | 2"
  expect row_for(tab, "consonant k") == kept
  for answer in ["kamal", "kmal"] {
    save_progress_after(tab, [("कमल", answer)])
    expect row_for(tab, "consonant k") == kept
  }

  ask_to_practise(tab, :letter(:k))
  expect shown_word(tab).has(:letter(:k))
  answer_with(tab, "xamal")
  tab.click("Show me")
  paste(tab, "किरन")
  tab.click("Show me")
  expect row_for(tab, "consonant k") == kept and saved_progress(tab).names_read == 4
}

const three_slips: List<(Text, Text)> = [
  ("किरन", "ikaran"), ("प्रिया", "piyaa"), ("रामगंज", "raamagaj"),
]

test "a sign, a cluster or a dot is highlighted with its whole syllable" {
  tab = open_after_answers(three_slips)
  expect row_for(tab, "vowel sign i") == "a | [कि]रन kiran | 1"
  expect row_for(tab, "cluster pr") == "p | [प्रि]या priyaa | 1"
  expect row_for(tab, "nasal dot n") == "nothing | राम[गं]ज raamaganj | 1"
}

test "a piece that comes up twice is highlighted each time that it was misread" {
  (answer, drawn) = each(("mabhataa", "म[म]ता"), ("bhabhataa", "[म][म]ता"))
  expect row_for(open_after_answers([("ममता", answer)]), "consonant m")
    == "bh | {drawn} mamataa | 1"
}

test "the column sorts by spelling, with the dashes last" {
  // In Devanagari's own order, धन would come after किरन.
  tab = open_after_answers(three_slips + [("धन", "ghan")])
  paste(tab, "लाल")
  answer_with(tab, "taal")
  tab.click("Progress")
  tab.click("Last misread in")
  expect names_in_order(tab) == ["dhan", "kiran", "priyaa", "raamaganj", "—"]
  tab.click("Last misread in")
  expect names_in_order(tab) == ["raamaganj", "priyaa", "kiran", "dhan", "—"]
}

// What the page saved for नाकलाल typed as "naavalil", before it kept names.
const saved_without_names = [
  `{"standings":{"met":[[{"letter":"n"},{"level":4,"times_right":1,"times_misread":0}],`,
  `[{"sign":"aa"},{"level":1,"times_right":0,"times_misread":1}],`,
  `[{"letter":"k"},{"level":0,"times_right":0,"times_misread":1}],`,
  `[{"letter":"l"},{"level":4,"times_right":1,"times_misread":0}]]},`,
  `"names_read":1,"names_right":0,"names_by_slip":[["lookalike",1],["other_letters",1]],`,
  `"last_taken_for":[[{"letter":"k"},"v"],[{"sign":"aa"},"i"]]}`,
].join("")

test "progress that was saved without names opens with dashes, until a piece is misread again" {
  tab = open_after_answers([("नाकलाल", "naavalil")])
  with_names = saved_progress(tab)
  load_saved(tab, saved_without_names)
  expect saved_progress(tab) == Progress { ..with_names, last_misread_in: Map() }
  expect row_for(tab, "consonant k") == "v | — | 1" and row_for(tab, "vowel sign aa") == "i | — | 1"
  expect tab.texts(css(".stats dd")) == ["1", "0", "4 of 87"]

  save_progress_after(tab, [("कमल", "komal")])
  expect row_for(tab, "consonant k") == "ko | [क]मल kamal | 2"
  expect row_for(tab, "vowel sign aa") == "i | — | 1"
}

test "starting over erases the names" {
  tab = open_at_naakalaal()
  answer_with(tab, "naavalil")
  tab.click("Progress")
  expect names_in_order(tab) == ["naakalaal", "naakalaal"]
  erase(tab)
  for _ in 0..2 {
    tab.click("Progress")
    expect tab.is_visible("None so far. Any piece that trips you up will be listed here.")
    expect saved_progress(tab) == Progress {}
    tab.reload()
  }
}

test "a misreading in a pasted name leaves a dash, whichever tab has the table open" {
  (one, other) = (open_at_naakalaal(), open_tab("/"))
  answer_with(one, "naavalil")
  one.click("Progress")
  paste(other, "कमला")
  answer_with(other, "phamalaa")
  for tab in [one, other] {
    expect row_for(tab, "consonant k") == "ph | — | 2"
    expect row_for(tab, "vowel sign aa") == "i | नाक[ला]ल naakalaal | 1"
  }
}

test "at any width the names are large, and nothing overlaps, is cut off or scrolls sideways" {
  set_time_limit(120s)

  // The drill's names have at most five syllables, and few are as wide as these.
  tab = open_after_answers(
    three_slips
      + [("स्वौंच्छौष्णाबाद", "svaunchchhaunaabaad"), ("ध्यौंख़ौंच्छनगर", "ghyaun.khaunchchhanagar")]
  )
  tab.click("Progress")

  // The rows are cards up to 870, and the table is at its tightest just after that.
  for width in [340, 390, 500, 800, 872, 1280] {
    tab.resize(width, 2400)
    expect not tab.overflows_horizontally(css("html"))
      and not tab.overflows_horizontally(css(".in-pane"))
    cells = tab.bounding_boxes(css("tbody td:nth-child(3)"))
    drawings = tab.bounding_boxes(css(".misread-name svg"))
    spellings = tab.bounding_boxes(css(".misread-name .spelling"))
    highlights = tab.bounding_boxes(css(".highlight"))
    expect cells.size == 5
    for row, cell in cells {
      // A highlight is as tall as the lettering, which only shrinks in the tightest table.
      expect highlights[row].height >= if width == 872 { 45.0 } else { 63.0 }
      expect not drawings[row].overlaps(spellings[row])

      // On a phone, the card's label has a line above the name.
      if width <= 390 { expect drawings[row].y - cell.y >= 16.0 }
      for box in [drawings[row], spellings[row]] {
        expect cell.x <= box.x and box.x + box.width <= cell.x + cell.width
        expect cell.y <= box.y and box.y + box.height <= cell.y + cell.height
      }
    }
  }
}
