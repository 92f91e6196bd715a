import ./helpers { all_at_three }

test "progress reads back from storage as it was saved" (progress: Progress) {
  expect json.decode<Progress>(json.encode(progress)) == progress
}

test "a refused answer changes nothing" (progress: Progress, word: Word) {
  var after = copy progress
  too_long = "k".repeat(max(40, word.spelling().size * 3 / 2) + 1)
  expect after.record_answer(word, each("", " ", "laxmi", too_long), :drill) fails _
  expect after == progress
}

test "an answer moves the standings of its word, and is counted" {
  var progress = Progress {}
  review = progress.record_answer(Word.of("मीरा"), "Bhii raa", :drill)
  expect review.marking.word.pieces().map(piece => progress.standings.level(piece)) == [1, 1, 4, 4]
  expect (progress.names_read, progress.names_right) == (1, 0)
  expect progress.times_slipped(:lookalike) == 1
  expect progress.last_taken_for.get(:letter(:m)) == "bh"
}

// The standing of each of a word's pieces after an answer, if they all stood at 3.
fn levels_after(text: Str, answer: Str) -> List<Int> {
  var progress = Progress { standings: all_at_three(all_pieces) }
  word = progress.record_answer(Word.of(text), answer, :drill).marking.word
  word.pieces().map(piece => progress.standings.level(piece))
}

test "a sign that isn't there costs its consonant standing, even the last" {
  expect levels_after("कमल", "komul") == [1, 1, 4]
  expect levels_after("कमल", "kamalaa") == [4, 4, 1]
  expect levels_after("प्रभा", "prubhaa") == [1, 4, 4]
  expect levels_after("कमल", each("kamala", "kmal", "akamal", "kamaral")) == [4, 4, 4]
}

test "an extra consonant costs the letter that it touches, or the later of two" {
  expect levels_after("ताल", "traal") == [1, 4, 4]
  expect levels_after("धन", "ghdhan") == [1, 4]
  expect levels_after("कमल", each("karmal", "krmal")) == [4, 1, 4]
  expect levels_after("कमल", each("kramal", "kraamal")) == [1, 4, 4]
  expect levels_after("कमल", each("kamals", "kamalsa")) == [4, 4, 1]
  expect levels_after("अनिल", "pranil") == [1, 4, 4, 4]
  expect levels_after("अनिल", "arnil") == [4, 1, 4, 4]
}

test "a consonant that was typed for another piece costs only that piece" {
  expect levels_after("गंज", "garj") == [4, 1, 4]
  expect levels_after("उमा", "tmaa") == [1, 4, 4]
  expect levels_after("प्रिया", "piryaa") == [1, 4, 4, 4]
  expect levels_after("द्रिरा", "dirraa") == [1, 4, 4, 4]
  expect levels_after("शर्मांत", each("shamaanrt", "sharaamnt")) == [4, 1, 4, 4, 4]
}

test "letters that another slip explains cost only that slip's piece" {
  expect levels_after("पंजिका", "pinjakaa") == [4, 4, 4, 1, 4, 4]
  expect levels_after("शर्मा", "shamaar") == [4, 1, 4]
  expect levels_after("क्रिप्रराम", "kirapraraam") == [1, 4, 4, 4, 4, 4]
  expect levels_after("खेत", "rvet") == [1, 4, 4]
}

test "a skipped syllable costs only its own pieces" {
  expect levels_after("गम्बा", "mbaa") == [1, 4, 4]
  expect levels_after("कमल", each("kama", "kam")) == [4, 4, 1]
}

test "a dotted letter has a standing of its own" {
  var progress = Progress { standings: all_at_three(all_pieces) }
  word = progress.record_answer(Word.of("चोपड़ा"), "chopa.daa", :drill).marking.word
  expect word.pieces().map(piece => progress.standings.level(piece)) == [4, 4, 4, 1, 4]
  expect progress.standings.level(:letter(:dot_d)) == 3
}

// Each piece whose level is changed by an answer to a pasted name, with its new level.
fn moved_by(edit progress: Progress, name: Str, answer: Str) -> Text {
  review = progress.record_answer(Word.of(name), answer, :pasted)
  moved = all_pieces.filter(piece => review.after.of(piece) != review.before.of(piece))
  moved.map(piece => "{piece.spelling()}={progress.standings.level(piece)}").join(" ")
}

test "a pasted name moves the pieces that were lent, and leaves the others unmet" {
  var progress = Progress {}
  expect moved_by(edit progress, "कमला", "kamalaa") == "m=4 l=4 aa=4"
  expect moved_by(edit progress, "वर्मा", "varmii") == "aa=2"
  expect (progress.names_read, progress.names_right) == (2, 1)
  expect all_pieces.filter(piece => progress.standings.has_met(piece))
    == [:letter(:m), :letter(:l), :sign(:aa)]
}

test "an unmet piece that's misread counts as a slip, but leaves no record of its own" {
  var progress = Progress {}
  expect moved_by(edit progress, "धुप्ती", "ghupatii") == ""
  expect progress.times_slipped(:lookalike) == 1 and progress.times_slipped(:missed_cluster) == 1
  expect progress.standings == Standings() and progress.last_taken_for.size == 0
}

test "once a piece has been met in the drill, a pasted name moves it too" {
  var progress = Progress {}
  _ = progress.record_answer(Word.of("क"), "ph", :drill)
  expect moved_by(edit progress, "कवि", "kavi") == "k=1"
}

test "a cluster that isn't taught moves none of the letters or clusters within it" {
  var progress = Progress { standings: all_at_three(all_pieces) }
  expect moved_by(edit progress, "गुप्ता", "gupataa") == "g=4 aa=4 u=4"
  expect progress.times_slipped(:missed_cluster) == 1 and progress.names_right == 0
  expect moved_by(edit progress, "नरेन्द्र", "narendra") == "n=4 r=4 e=4"
  expect progress.names_right == 1
}

// What `piece` was last taken for, and in which name, with brackets around what's highlighted.
fn last_slip(progress: Progress, piece: Piece) -> Text {
  name = progress.last_misread_in.get(piece).map(spans => {
    spans
      .map(span => if span.is_lit { "[{span.syllable.text()}]" } else { span.syllable.text() })
      .join("")
  })

  "{progress.last_taken_for.get(piece) else "never misread"} in {name else "no name"}"
}

fn progress_after(name: Str, answer: Str) -> Progress {
  var progress = Progress {}
  _ = progress.record_answer(Word.of(name), answer, :drill)
  progress
}

test "each misread piece keeps the name, lit only where that piece was misread" {
  progress = progress_after("नाकलाल", "naavalil")
  expect last_slip(progress, :letter(:k)) == "v in ना[क]लाल"
  expect last_slip(progress, :sign(:aa)) == "i in नाक[ला]ल"
  expect progress.last_misread_in.size == 2
}

test "a piece that comes up twice is lit each time that it was misread" {
  expect last_slip(progress_after("ममता", "mabhataa"), :letter(:m)) == "bh in म[म]ता"
  expect last_slip(progress_after("ममता", "bhamataa"), :letter(:m)) == "bh in [म]मता"
  expect last_slip(progress_after("ममता", "bhabhataa"), :letter(:m)) == "bh in [म][म]ता"
}

test "only a piece's next misreading replaces its name" {
  var progress = progress_after("कमल", "vamal")
  _ = progress.record_answer(Word.of("नकल"), "naphal", :drill)
  _ = progress.record_answer(Word.of("कमल"), each("kamal", "kmal", "kabhal"), each(:drill, :pasted))
  expect progress.record_answer(Word.of("कमल"), "xamal", :drill) fails _
  expect last_slip(progress, :letter(:k)) == "ph in न[क]ल"
}

test "a misreading in a pasted name drops that piece's name, until the drill gives it another" {
  var progress = progress_after("नाकलाल", "naavalil")
  _ = progress.record_answer(Word.of("कमला"), "phamalaa", :pasted)
  expect last_slip(progress, :letter(:k)) == "ph in no name"
  expect last_slip(progress, :sign(:aa)) == "i in नाक[ला]ल"
  _ = progress.record_answer(Word.of("कमल"), "komal", :drill)
  expect last_slip(progress, :letter(:k)) == "ko in [क]मल"
}
