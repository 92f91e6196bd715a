import random
import test_tabs { BrowserTab, css, open_tab }
import ./helpers {
  answer_with, erase, open_after_answers, open_with_saved, ask_to_practise, saved_progress,
  shown_word, skip_name,
}
import ./rules/pieces { all_pieces }
import ./rules/words { Base }

with test_tabs

const lent: List<Piece> = [:letter(:m), :letter(:n), :letter(:r), :letter(:l), :sign(:aa)]

// This reader knows none of the pieces that a new one is lent, so no name would suit them both.
const learned: List<Piece> = [:letter(:k), :letter(:s), :letter(:t), :sign(:ii), :sign(:e)]

fn open_as_changed_reader() -> BrowserTab {
  lessons: List<(Text, Text)> = [("कीसेत", "kiiset"), ("मनरला", "papapapuu")]
  open_after_answers(lessons + lessons + lessons)
}

// The pieces of the name that's showing, other than those in `familiar`.
fn others_shown(tab: BrowserTab, familiar: [Piece]) -> List<Piece> {
  var others = List<Piece>()
  for piece in shown_word(tab).pieces() {
    if not familiar.has(piece) and not others.has(piece) { others.push(piece) }
  }

  others
}

test "the first name, and each one after it, has one piece that this reader doesn't know" {
  tab = open_as_changed_reader()
  for _ in 0..5 {
    expect others_shown(tab, learned).size == 1
    skip_name(tab)
  }
}

test "a piece that's practised is the only one in its name that this reader doesn't know" {
  tab = open_as_changed_reader()
  for piece in [Piece.letter(:m), :cluster(:ksh), :sign(:i), :letter(:u), :nasal_dot] {
    tab.click("Spelling key")
    ask_to_practise(tab, piece)
    expect others_shown(tab, learned) == [piece]
  }

  tab.click("Spelling key")
  ask_to_practise(tab, :letter(:s))
  expect shown_word(tab).has(:letter(:s)) and others_shown(tab, learned).is_empty()
}

test "starting over deals a new reader's name, whether or not the last was answered" {
  tab = open_as_changed_reader()
  tab.click("Spelling key")
  ask_to_practise(tab, :cluster(:ksh))
  if each(false, true) { answer_with(tab, shown_word(tab).spelling()) }
  tab.click("Progress")
  erase(tab)
  expect others_shown(tab, lent) == [:letter(:k)] and tab.value(css("#answer")) == ""
}

test "however a name is dealt, and whatever became of the last, the answer box has the focus" {
  set_time_limit(120s)
  tab = open_as_changed_reader()
  match each("unanswered", "answered", "shown") {
    "answered" => answer_with(tab, shown_word(tab).spelling())
    "shown" => tab.click("Show me")
    else => {}
  }

  screen = each("Read names", "Spelling key", "Progress", none)
  if screen is some(name) {
    tab.click(name)
    ask_to_practise(tab, :letter(:m))
  } else {
    tab.click("Progress")
    erase(tab)
  }

  expect tab.is_focused(css("#answer"))
}

const unreadable_message = "Your saved progress couldn't be read, so you're starting afresh."

test "a reader whose progress can't be read is told, until they check an answer or start over" {
  tab = open_with_saved(`{oops`)
  expect tab.is_visible(unreadable_message) and tab.is_visible("5 of 87 pieces are familiar")

  if each(false, true) {
    tab.click("Progress")
    erase(tab)
  } else {
    answer_with(tab, shown_word(tab).spelling())
  }

  expect not tab.is_visible(unreadable_message)
  tab.reload()
  expect not tab.is_visible(unreadable_message)
  expect tab.stored(:local, "progress.unread") == `{oops`
}

test "a refused answer, a skipped name and a reload leave the message, and the unreadable text" {
  text = each(`{oops`, `{"names_read": -3}`)
  tab = open_with_saved(text)
  answer_with(tab, "laxmi")
  skip_name(tab)
  expect tab.is_visible(unreadable_message)
  tab.reload()
  expect tab.is_visible(unreadable_message) and tab.stored(:local, "progress") == text
}

test "neither a new reader nor one whose progress opens is told that it couldn't be read" {
  tab = if each(false, true) { open_tab("/") } else { open_as_changed_reader() }
  expect not tab.is_visible(unreadable_message)
}

// What the page saved for a reader who knew every piece, when there were 74.
fn finished_old_course() -> Text {
  kinds: List<(Text, Text)> = [
    ("letter", "a aa i ii u uu e ai o au k kh g gh ch chh j jh dot_t dot_th dot_d dot_dh dot_n"),
    ("letter", "t th d dh n p ph b bh m y r l v sh dot_sh s h"),
    ("sign", "aa i ii u uu e ai o au"),
    ("cluster", "st sv nd nt mb ll ty dhy chchh shn pr kr gr dr rm rg rv tr shr ksh tt ddh dy"),
  ]
  var pieces: List<Text> = [`"nasal_dot"`]
  for (kind, names) in kinds {
    for name in names.words() { pieces.push("\{\"{kind}\":\"{name}\"}") }
  }

  standing = `{"level":3,"times_right":3,"times_misread":0}`
  met = pieces.map(piece => "[{piece},{standing}]").join(",")
  "\{\"standings\":\{\"met\":[{met}]},\"names_read\":207,\"names_right\":207}"
}

test "a reader who had finished the course goes on to the first of the newer pieces" {
  tab = open_with_saved(finished_old_course())
  expect tab.is_visible("74 of 87 pieces are familiar")
  kept = saved_progress(tab)
  familiar = all_pieces.filter(piece => kept.standings.is_familiar(piece))
  expect others_shown(tab, familiar) == [:letter(:dot_r)]
}

test "the next name follows what was saved in another tab" {
  tab = open_tab("/")
  _ = open_as_changed_reader()
  skip_name(tab)
  expect others_shown(tab, learned).size == 1
}

test "an answer in a tab that was left open adds to what the other tab saved" {
  (stale, other) = (open_tab("/"), open_as_changed_reader())
  answer_with(stale, shown_word(stale).spelling())
  both = saved_progress(other)
  expect both.names_read == 7
  expect (both.standings.level(:letter(:k)), both.standings.level(:letter(:s))) == (4, 3)
}

test "a name isn't dealt again until thirty have gone by" {
  tab = open_tab("/")
  is_practising = each(false, true)
  var seen = List<Word>()
  for _ in 0..35 {
    expect not seen[max(seen.size - 30, 0)..].has(shown_word(tab))
    seen.push(shown_word(tab))
    if is_practising { ask_to_practise(tab, :letter(:k)) } else { skip_name(tab) }
  }
}

test "two names running aren't for the same weak piece, when there are several" {
  tab = open_as_changed_reader()
  for _ in 0..15 {
    weak = others_shown(tab, learned)
    skip_name(tab)
    expect others_shown(tab, learned) != weak
  }
}

type Step = read | misread_first_piece | skip | practise(Piece) | start_over | reload

// Reading is the commonest step, so that pieces have time to become familiar.
fn shuffled_steps(seed: u32) -> List<Step> {
  var rng = random.new(seed)
  var steps: List<Step> = [:skip, :start_over, :reload]
  steps.append(List.filled(8, Step.read) + List.filled(3, Step.misread_first_piece))
  for _ in 0..2 {
    steps.push(:practise(all_pieces[rng.below(all_pieces.size)]))
  }

  rng.shuffle(edit steps)
  steps
}

// The standings as README.md describes them, with none of the page's own rules.
data Model { levels: Map<Piece, Int> = Map.of(lent, piece => (piece, 3)), names_read: Int = 0 }

fn Model.level(self, piece: Piece) -> Int { @levels.get(piece) else 0 }

fn Model.familiar(self) -> List<Piece> { all_pieces.filter(piece => @level(piece) >= 3) }

fn Model.answer(edit self, word: Word, misread: Piece?) {
  for piece in Set.of(word.pieces()) {
    @levels[piece] = (@level(piece) + if piece == misread { -2 } else { 1 }).clamp(0, 4)
  }

  @names_read += 1
}

fn with_first_piece_changed(word: Word) -> Word {
  var changed = copy word
  base = word.syllables[0].base
  (one, other): (Piece, Piece) = if base.is_vowel_letter() {
    (:letter(:o), :letter(:u))
  } else {
    (:letter(:jh), :letter(:gh))
  }

  changed.syllables[0].base = Base.of(if base == one { other } else { one }) else panic("a letter")
  changed
}

test "whatever the reader does, the names and the saved standings agree with a model" {
  set_time_limit(120s)
  tab = open_tab("/")
  var model = Model {}
  for step in shuffled_steps(each(1, 2, 3)) {
    word = shown_word(tab)
    var chosen: Piece? = none
    match step {
      :read => {
        answer_with(tab, word.spelling())
        model.answer(word, none)
      }
      :misread_first_piece => {
        answer_with(tab, with_first_piece_changed(word).spelling())
        model.answer(word, word.syllables[0].base)
      }
      :skip => tab.click("Show me")
      :practise(piece) => {
        if not piece.is_consonant() and not model.familiar().any(known => known.is_consonant()) {
          continue
        }

        tab.click("Spelling key")
        ask_to_practise(tab, piece)
        chosen = piece
      }
      :start_over => {
        if model.names_read == 0 { continue }
        tab.click("Progress")
        erase(tab)
        model = Model {}
      }
      :reload => tab.reload()
    }

    if step is :read | :misread_first_piece | :skip { tab.click("Next name") }

    kept = saved_progress(tab)
    expect kept.names_read == model.names_read
    expect all_pieces.filter(piece => kept.standings.level(piece) != model.level(piece)) == []

    weak = others_shown(tab, model.familiar())
    if chosen is some(piece) {
      expect shown_word(tab).has(piece) and weak.all(other => other == piece)
    } else {
      expect weak.size == 1
    }
  }
}
