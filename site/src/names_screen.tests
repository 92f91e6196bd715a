import test_tabs { BrowserTab, css, open_tab, role }
import ./helpers {
  answer_with, erase, open_at_naakalaal, open_at_three_in, open_with_pasted, paste, saved_progress,
  shown_word, skip_name,
}
import ./rules/pieces { Piece, all_pieces }

with test_tabs

fn showing(tab: BrowserTab) -> Text {
  "{tab.texts(css(".form-card h2")).join("")}: {shown_word(tab).text()}"
}

fn only_lit(tab: BrowserTab) -> Text? {
  expect tab.count(css(".name .lit")) == 1 and tab.count(css(".highlight")) == 1
  tab.attribute(css(".name .lit"), "data-text")
}

fn levels(tab: BrowserTab, pieces: [Piece]) -> List<Int> {
  pieces.map(piece => saved_progress(tab).standings.level(piece))
}

fn is_list_empty(tab: BrowserTab) -> Bool {
  tab.click("Your names")
  tab.count(css(".form-card, .set-aside, .alert")) == 0 and tab.value(css("#pasted")) == ""
}

test "a new reader's names move only the pieces that were lent, and are never saved" {
  tab = open_with_pasted("कमला वर्मा, कमला")
  expect showing(tab) == "1 of 2: कमला" and tab.is_focused(css("#answer"))
  answer_with(tab, "kamalaa")
  expect tab.is_visible("Read correctly") and tab.texts(css(".unmoved")) == ["not met yet"]
  expect levels(tab, [:letter(:m), :letter(:l), :sign(:aa)]) == [4, 4, 4]

  tab.press("enter")
  expect showing(tab) == "2 of 2: वर्मा"
  answer_with(tab, "varmii")
  expect only_lit(tab) == "र्मा" and tab.texts(css(".change")) == ["−2"]
  expect levels(tab, [:sign(:aa), :letter(:r), :letter(:m)]) == [2, 3, 4]
  standings = saved_progress(tab).standings
  expect not [Piece.letter(:k), :letter(:v), :cluster(:rm)].any(piece => standings.has_met(piece))

  tab.click("Progress")
  expect tab.texts(css(".stats dd")) == ["2", "1", "4 of 87"]
  tab.click("Read names")
  expect shown_word(tab).text() != "नाकलाल"
  expect Set.of(shown_word(tab).pieces().filter(piece => not standings.is_familiar(piece))).size
    == 1

  saved = tab.stored(:local, "progress") else panic("nothing was saved")
  expect saved.bytes.all(byte => byte < 128)
    and not ["\\u", "kamal", "varm"].any(part => saved.contains(part))
  expect saved_progress(tab).last_misread_in.size == 0
  expect not is_list_empty(tab)
  tab.reload()
  expect is_list_empty(tab) and saved_progress(tab).standings == standings
}

test "the list says when it's finished, and Show me changes no standing" {
  tab = open_with_pasted("राम लक्ष्मी")
  for spelling in ["raam", "lak.shmii"] {
    tab.click("Show me")
    expect tab.texts(css(".reading")) == [spelling] and tab.count(css(".expected")) == 4
    tab.click("Next name")
  }

  expect tab.is_visible("You've finished your list of 2 names.") and tab.is_focused(css("#pasted"))
  expect tab.count(css(".form-card")) == 0 and tab.stored(:local, "progress") is none
  paste(tab, "सीता")
  expect showing(tab) == "1 of 1: सीता"
}

test "changing screens keeps the place, and each screen's own answer" {
  tab = open_with_pasted("राम सीता")
  answer_with(tab, "raam")
  tab.click("Next name")
  tab.type(css("#answer"), "sii")
  tab.click("Read names")
  expect shown_word(tab).text() == "नाकलाल" and tab.value(css("#answer")) == ""
  answer_with(tab, "naakalaal")
  tab.click("Your names")
  expect showing(tab) == "2 of 2: सीता" and tab.value(css("#answer")) == "sii"
}

test "the drill's name stays if it's been answered, or none of its pieces was weakened" {
  tab = open_at_naakalaal()
  (is_answered, answer) = each((true, "riim"), (false, "saam"))
  if is_answered { answer_with(tab, "naakalaal") }
  paste(tab, "राम")
  answer_with(tab, answer)
  expect tab.texts(css(".fell")) == ["−2"]
  tab.click("Read names")
  expect shown_word(tab).text() == "नाकलाल"
}

test "each word that's set aside is listed with its reason" {
  too_long = "क्ष्मी".repeat(13)
  tab = open_with_pasted("राम Ram दुःख िक श्रीमान् कॉलोनी १२ सीता। र्त्स्न्य स़ा {too_long}")
  expect showing(tab) == "1 of 2: राम" and tab.is_visible("9 words were set aside. See why below.")
  expect tab.texts(css(".set-aside li")) == [
    "Ram has “R”, which the key lacks.",
    "दुःख has “◌\u{903}”, which the key lacks.",
    "िक has a misplaced sign, “◌\u{93f}”.",
    "श्रीमान् ends in “◌\u{94d}”, which the key only has inside a cluster.",
    "कॉलोनी has “◌\u{949}”, which the key lacks.",
    "१२ has “१”, which the key lacks.",
    "र्त्स्न्य has a cluster of over 4 consonants.",
    "स़ा has a dot below, where the key has none.",
    "{too_long} has over 12 syllables.",
  ]
}

test "only the first name says that a word was set aside, and a refused paste lists its own" {
  tab = open_with_pasted("राम Ram सीता")
  warning = "1 word was set aside. See why below."
  expect tab.is_visible(warning)
  skip_name(tab)
  expect not tab.is_visible(warning) and tab.texts(css("section .set-aside bdi")) == ["Ram"]

  paste(tab, "१२")
  expect tab.texts(css(".refusal + .set-aside li")) == ["१२ has “१”, which the key lacks."]
  expect showing(tab) == "2 of 2: सीता" and tab.texts(css("section .set-aside bdi")) == ["Ram"]
}

test "a paste that's refused leaves the list, and the place in it" {
  tab = open_with_pasted("राम सीता १२")
  skip_name(tab)
  (text, reason): (Text, Str) = each(
    ("Ram", "There's no name there that the key can read"),
    ("", "There's no name there that the key can read"),
    ("{"राम ".repeat(500)}क", "That's more than 2,000 characters"),
  )
  paste(tab, text)
  expect tab.texts(role(:alert)) == ["{reason}, so your list hasn't changed."]
  expect showing(tab) == "2 of 2: सीता" and tab.texts(css("section .set-aside bdi")) == ["१२"]
  paste(tab, "कमल")
  expect showing(tab) == "1 of 1: कमल" and tab.count(css(".set-aside, .refusal")) == 0
}

test "a highlight keeps each sign and dot with its whole cluster, in both kinds of lettering" {
  (name, answer, syllable, note) = each(
    ("चोपड़ा", "chopa.daa", "ड़ा", "Lookalike letters"),
    ("गुप्ता", "gupataa", "प्ता", "A missed cluster"),
    ("शक्ति", "shikta", "क्ति", "Drawn before, read after"),
    ("झाँसी", "jhaasii", "झाँ", "Left out"),
  )
  tab = open_with_pasted(name)
  answer_with(tab, answer)
  expect only_lit(tab) == syllable and tab.texts(css(".notes h4")) == [note]
  tab.click("Device font")
  expect tab.texts(css(".printed .lit")) == [syllable]
}

test "f will do for ph, and is shown as f, but ph won't do for f" {
  tab = open_with_pasted("फल फ़रीद")
  answer_with(tab, "fal")
  expect tab.is_visible("Read correctly") and tab.texts(css(".typed"))[0] == "✓ f"
  tab.click("Next name")
  answer_with(tab, "phariid")
  expect only_lit(tab) == "फ़" and tab.texts(css(".wrong .typed")) == ["✗ ph"]
}

fn open_answered(name: Str, answer: Str) -> BrowserTab {
  tab = open_with_pasted(name)
  answer_with(tab, answer)
  tab
}

// The title and the text of the one note.
fn only_note(tab: BrowserTab) -> Text {
  expect tab.count(css(".notes li")) == 1
  tab.texts(css(".notes h4, .notes p")).join(": ")
}

test "the example in README.md goes as it says" {
  tab = open_answered("कमल", "kabhal")
  expect only_lit(tab) == "म"
  expect tab.texts(css("#verdict p")) == ["It reads kamal, and you typed kabhal."]
  expect only_note(tab)
    == "Lookalike letters: The name has “m” where you typed “bh”. The top bar runs right across m. In bh it breaks for a small curl."
  expect tab.texts(css(".typed")) == ["✓ k", "✓ a", "✗ bh", "✓ a", "✓ l", "✓"]
  expect levels(tab, [:letter(:m), :letter(:l)]) == [1, 4]
  expect tab.texts(css(".unmoved")) == ["not met yet"]
}

test "an f for a lookalike of ph in a cluster is called that lookalike, and is shown as f" {
  tab = open_answered("प्रभा", "frabhaa")
  expect only_lit(tab) == "प्र" and tab.texts(css(".wrong .typed")) == ["✗ fr"]
  expect only_note(tab).starts_with("Lookalike letters: The name has “p” where you typed “f”.")
  expect tab.texts(css(".notes figcaption")) == ["p", "f or ph"]
}

test "an f for the ph of a cluster is read, when the rest of the cluster is missed" {
  tab = open_answered("अफ्सर", "afar")
  expect only_lit(tab) == "फ्स"
  expect only_note(tab).starts_with("A missed cluster: You missed the “s” in the cluster “phs”.")
}

test "the other spellings are ticked in an answer that stops early" {
  (name, answer, ticked): (Str, Str, Str) =
    each(("फूलपुर", "fool", "✓ f ✓ uu ✓ l ✓ a"), ("विष्णुपुर", "vishnu", "✓ v ✓ i ✓ shn ✓ u"))
  tab = open_answered(name, answer)
  expect tab.texts(css(".typed")).join(" ") == "{ticked} ✗ – ✗ – ✗ – ✓"
  expect tab.texts(css(".notes h4")) == ["Left out", "Left out", "Left out"]
  tab.click("Device font")
  expect tab.texts(css(".printed .lit")) == ["पु", "र"]
}

test "a w is shown as v, whether it's right or wrong, except in the verdict" {
  tab = open_answered("पवन", "wawan")
  expect only_lit(tab) == "प" and tab.texts(css(".typed"))[..3] == ["✗ v", "✓ a", "✓ v"]
  expect only_note(tab)
    .starts_with("Read as something else: This is the consonant “p”, and you typed “v”.")
  expect tab.texts(css("#verdict p")) == ["It reads pavan, and you typed wawan."]
}

test "an imagined nasal dot costs the next letter" {
  tab = open_answered("कमल", "kanmal")
  expect only_lit(tab) == "म" and levels(tab, [:letter(:m)]) == [1]
  expect only_note(tab)
    .starts_with("Seeing what isn't there: The name has “m” where you typed “nm”.")
}

test "an imagined nasal dot at the end of a name costs nothing" {
  tab = open_answered("शर्मा", "sharmaan")
  expect tab.is_visible("Nearly, and no piece was misread") and tab.count(css(".highlight")) == 0
  expect only_note(tab) == "Extra letters: Nothing in the name spells “n” where you typed it."
  expect levels(tab, [:sign(:aa)]) == [4]
}

// Answers a pasted name as a reader who stands at 3 in every piece. The result has the syllables
// that are then highlighted, and the standing of each of the name's pieces in turn.
fn lit_and_levels(name: Str, answer: Str) -> (Text, List<Int>) {
  tab = open_at_three_in(all_pieces)
  paste(tab, name)
  pieces = shown_word(tab).pieces()
  answer_with(tab, answer)
  expect tab.texts(css(".notes h4")).all(title => title == "Left out")
  tab.click("Device font")
  (tab.texts(css(".printed .lit")).join(" "), levels(tab, pieces))
}

test "stopping early costs only the pieces that weren't reached" {
  expect lit_and_levels("चंद्रशेखर", each("chandra", "chandr")) == ("शे ख र", [4, 4, 4, 1, 1, 1, 1])
}

test "skipping a syllable costs only its own pieces, where spellings run together" {
  (name, answer, lit, after): (Str, Str, Text, List<Int>) = each(
    ("रामआसरे", "maaasare", "रा", [1, 1, 4, 4, 4, 1, 4]),
    ("रामआसरे", "raamaaas", "रे", [1, 4, 4, 4, 4, 1, 1]),
    ("नईदिल्ली", "naiillii", "दि", [4, 4, 1, 1, 4, 4]),
  )
  expect lit_and_levels(name, answer) == (lit, after)
}

test "a cluster that isn't taught is one column, with no standing" {
  tab = open_with_pasted("गुप्ता")
  expect tab.texts(css(".new-pieces b")) == ["g", "u", "aa"]
  answer_with(tab, "guptaa")
  expect tab.texts(css(".expected")) == ["g", "u", "pt", "aa"]
  expect tab.texts(css(".unmoved")) == ["not met yet", "not met yet", "no standing"]
}

test "starting over empties the list, even before any answer, but only after a yes" {
  tab = open_with_pasted("राम Ram")
  tab.click("Progress")
  tab.click("Start over")
  tab.press("escape")
  expect not is_list_empty(tab)
  tab.click("Progress")
  erase(tab)
  expect is_list_empty(tab)
}

test "a list stays in its own tab, while answers in both are counted" {
  (one, other) = (open_with_pasted("राम"), open_tab("/"))
  expect is_list_empty(other)
  paste(other, "लाल")
  answer_with(one, "saam")
  answer_with(other, "laal")
  expect levels(one, [:letter(:r), :letter(:l)]) == [1, 4] and saved_progress(one).names_read == 2
}

test "an answer in another tab moves the standings, but leaves the name and a half-typed answer" {
  (one, other) = (open_at_naakalaal(), open_tab("/"))
  one.type(css("#answer"), "naa")
  paste(other, "लाल")
  answer_with(other, "taal")
  expect one.is_visible("4 of 87 pieces are familiar")
  expect shown_word(one).text() == "नाकलाल" and one.value(css("#answer")) == "naa"
}

test "the longest name fits a phone, and its spelling isn't too long" {
  set_time_limit(120s)
  (syllable, spelling, slip) =
    each(("क्ष्मी", "k.shmii", "kashamii"), ("छ्छ्छ्छौँ", "chhchhchhchhaun", "khkhkhkhaun"))
  tab = open_with_pasted("{syllable.repeat(12)} {syllable.repeat(11)} {"W".repeat(200)}")
  tab.resize(340, 700)
  answer_with(tab, spelling.repeat(24))
  expect tab.texts(role(:alert)) == ["This name takes fewer than {18 * spelling.size} letters."]
  for answer in [spelling.repeat(12), spelling.repeat(10) + slip] {
    answer_with(tab, answer)
    expect tab.is_visible("Read correctly") == not answer.ends_with(slip)
    for _ in 0..2 {
      tab.click("Device font")
      expect not tab.overflows_horizontally(css("html"))
        and not tab.overflows_horizontally(css(".name"))
    }

    tab.click("Next name")
  }
}
