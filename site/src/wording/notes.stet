// Turns each slip into a note that explains it, with figures to compare.
import ../lettering/tells { Spot, tell_on }
import ../rules/imagined { Imagined }
import ../rules/lookalikes { Lookalike }
import ../rules/marking { Mark, Marking }
import ../rules/pieces { Letter, Piece, Sign, spell }
import ../rules/slips { Slip, SlipKind }
import ../rules/words { Syllable }
import ./tips { kind_of, listed, tip_for }

// A syllable with a caption. `piece` is the part to ink in, and `ring` a spot to draw a ring round.
pub data Figure { syllable: Syllable, caption: Text, piece: Piece? = none, ring: Spot? = none }
pub data Note { title: Text, text: Text, figures: List<Figure> = [] }

pub fn notes_for(marking: Marking) -> List<Note> {
  var notes = List<Note>()
  for mark in marking.marks_to_explain() {
    for note in notes_on(mark, marking.word.syllables[mark.fill.slot.syllable]) {
      if not notes.has(note) { notes.push(note) }
    }
  }

  if marking.outcome() == :nearly and not marking.strays().is_empty() {
    text = "Nothing in the name spells “{spell(marking.strays())}” where you typed it."
    notes.push(Note { title: "Extra letters", text })
  }

  notes
}

fn notes_on(mark: Mark, syllable: Syllable) -> List<Note> {
  piece = mark.piece() else return [dropped_a_note(syllable)]
  var notes = List<Note>()
  if mark.slip is some(slip) {
    notes.push(piece_note(slip, piece, syllable, mark.fill.typed))
  }

  if mark.imagined is some(imagined) {
    notes.push(imagined_note(imagined, syllable, mark.taken_for()))
  }

  notes
}

pub table title_for(kind: SlipKind) -> Str {
  :lookalike      => "Lookalike letters"
  :drawn_before   => "Drawn before, read after"
  :missed_cluster => "A missed cluster"
  :left_out       => "Left out"
  :other_letters  => "Read as something else"
  :built_in_a     => "The built-in “a”"
  :imagined       => "Seeing what isn't there"
}

fn piece_note(slip: Slip, piece: Piece, syllable: Syllable, typed: [Letter]) -> Note {
  in_place = Figure { syllable, caption: piece.spelling(), piece }
  what = "{kind_of(piece)} “{piece.spelling()}”"
  (text, figures): (Text, List<Figure>) = match slip {
    :lookalike(shown, taken_for, letter) => compare_lookalikes(shown, taken_for, letter)
    :kh_in_halves => (
      "This is the one letter “kh”, and not “r” and “v”. Its tail sweeps across to join its stem.",
      [in_place, letter_figure(:r), letter_figure(:v)],
    )
    :drawn_before => (
      "The sign for “i” stands to the left of “{syllable.base.spelling()}”, and its hook reaches over to it. Read it afterward: “{syllable.spelling()}”.",
      [Figure { ..in_place, caption: syllable.spelling() }],
    )
    :cluster_split | :cluster_reversed =>
      ("This is the {what}. {tip_for(piece)}", [in_place] + member_figures(piece))
    :cluster_halved(missed) => (
      "You missed {list_missed(piece, missed)} in the {what}. {tip_for(piece)}",
      [in_place] + member_figures(piece),
    )
    :left_out => ("You passed over the {what}. {tip_for(piece)}", [in_place])
    else => (
      "This is the {what}, and you typed “{spell(typed)}”. {tip_for(piece)}",
      [in_place] + typed_figures(piece, syllable, typed),
    )
  }

  Note { title: title_for(slip.kind()), text, figures }
}

// As in "the “r”", or "one “l”" if the cluster has another.
fn list_missed(cluster: Piece, missed: [Letter]) -> Text {
  has_another = missed is [only] and cluster.letters().count(letter => letter == only) > 1
  "{if has_another { "one" } else { "the" }} {listed(missed.map(letter => Piece.letter(letter)))}"
}

fn compare_lookalikes(shown: Letter, taken_for: Letter, typed: Letter) -> (Text, List<Figure>) {
  pair = Lookalike.between(shown, taken_for) else panic("these letters aren't lookalikes")
  var other = ringed_figure(taken_for, pair)
  if typed != taken_for { other.caption = "{typed.spelling} or {taken_for.spelling}" }
  (
    "The name has “{shown.spelling}” where you typed “{typed.spelling}”. {pair.tell}",
    [ringed_figure(shown, pair), other],
  )
}

fn imagined_note(imagined: Imagined, syllable: Syllable, typed: [Letter]) -> Note {
  base = syllable.base.spelling()
  shown = if imagined.vowel is none { base } else { "{base}a" }
  var text = "The name has “{shown}” where you typed “{spell(typed)}”."
  if imagined.has_consonants() { text.add(" There's no extra consonant there.") }
  if imagined.vowel is not none {
    text.add(" This “{base}” has no vowel sign, so its vowel is a plain “a”.")
  }

  Note {
    title: title_for(:imagined),
    text,
    figures: [Figure { syllable, caption: shown, piece: syllable.base }],
  }
}

fn dropped_a_note(syllable: Syllable) -> Note {
  Note {
    title: title_for(:built_in_a),
    text: "This “{syllable.base.spelling()}” isn't joined to the next letter, so it keeps its “a”. Speakers often swallow that, but the key spells it.",
    figures: [Figure { syllable, caption: syllable.spelling() }],
  }
}

// A note for each letter that `piece` might be taken for.
pub fn lookalike_notes(piece: Piece) -> List<Note> {
  :letter(letter) = piece else return []
  Lookalike.all.filter_map(pair => {
    partner = try pair.partner_of(letter)
    Note {
      title: "Not to be confused with “{partner.spelling}”",
      text: pair.tell,
      figures: [ringed_figure(pair.one, pair), ringed_figure(pair.other, pair)],
    }
  })
}

fn ringed_figure(letter: Letter, pair: Lookalike) -> Figure {
  Figure { ..letter_figure(letter), ring: tell_on(letter, pair) }
}

fn letter_figure(letter: Letter) -> Figure { base_figure(:letter(letter)) }

fn base_figure(base: Piece) -> Figure {
  Figure { syllable: Syllable { base }, caption: base.spelling() }
}

// The letters that a cluster is drawn from. "gy" isn't drawn from the two that are typed for it.
fn member_figures(cluster: Piece) -> List<Figure> {
  if cluster == :cluster(:gy) { return [] }
  cluster.members().map(member => base_figure(member.piece()))
}

// How the letters that were typed would have looked in the place of `piece`.
fn typed_figures(piece: Piece, syllable: Syllable, typed: [Letter]) -> List<Figure> {
  if piece.is_base() { return typed.map(letter_figure) }
  sign = Sign.all.first_where(sign => typed == sign.vowel.as_typed()) else return []
  [Figure { syllable: Syllable { ..syllable, sign }, caption: spell(typed), piece: :sign(sign) }]
}
