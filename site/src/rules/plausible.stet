// Whether an invented word could pass for a name, and is fit to put in front of someone at work.
import ./pieces { Letter, Piece }
import ./words { Syllable, Word }

// Random syllables sometimes spell an obscenity, an insult or a slur. These are the stems of the
// common ones, without dots or long vowels, so that near misses are caught too.
const offensive: List<Text> = [
  "bhadav", "bhangi", "bhos", "chamar", "chhinal", "chod", "chud", "chut", "dhed", "fag", "fak",
  "fud", "fuk", "gadha", "gand", "harami", "hijad", "hijar", "jhant", "kafir", "kamin", "katu",
  "kunt", "kuti", "kutt", "land", "laud", "lavad", "lod", "lund", "madar", "mull", "mut", "namard",
  "nazi", "paki", "rand", "sala", "sali", "suvar", "tatta", "tatte", "tatti", "tatto", "tattu",
  "zina",
]

pub fn is_plausible(word: Word) -> Bool {
  [first, ..] = word.syllables else return false
  can_begin(first.base)
    and word.syllables.all(is_natural)
    and word.syllables.last()?.nasal is none
    and every at in 1..word.syllables.size {
      can_follow(word.syllables[at - 1], word.syllables[at])
    }
    and not is_offensive(word)
}

fn can_begin(base: Piece) -> Bool {
  match base {
    :cluster(cluster) => cluster.second is :r | :y | :v | :dot_sh or cluster.first is :s
    else => base is not :letter(:dot_n | :dot_sh | :dot_r | :dot_rh)
  }
}

// Hindi only puts the sign for "ri" on some plain consonants, and only writes the chandrabindu
// where nothing else is above the bar.
fn is_natural(syllable: Syllable) -> Bool {
  if syllable.nasal == :chandrabindu
      and (syllable.has_vowel_above() or syllable.base.has_r_hook()) {
    return false
  }

  syllable.sign != :ri
    or syllable.base
      is :letter(:k | :g | :gh | :t | :d | :dh | :n | :p | :b | :bh | :m | :v | :sh | :s | :h)
}

fn can_follow(before: Syllable, next: Syllable) -> Bool {
  if next.base.is_vowel_letter() { return false }

  // With two signs for "i" in a row, an answer couldn't show which of them had been typed early.
  if before.sign == :i and next.sign == :i { return false }

  // Both of these may be typed "f", so an answer couldn't show which of them had been skipped.
  if before.base == :letter(:ph) and next.base == :letter(:f) { return false }
  if next.base == :letter(:h) and could_merge_with_h(before.base) { return false }
  before.nasal is none or next.base is :letter(letter) and letter is not :n | :m | :dot_n
}

// Someone who missed the vowel of "kah" or "kih" would type "kh", and be blamed for misreading the
// "k" and the "h". The vowel letter "i" counts too, since it's taken for ".d" and "jh".
fn could_merge_with_h(base: Piece) -> Bool {
  merged = "{base.spelling()}h"
  base == :letter(:i)
    or Letter.all.any(letter => letter != :h and merged.ends_with(letter.spelling))
}

fn is_offensive(word: Word) -> Bool {
  // A word offends as much with a dot under one of its letters as without.
  spelled = word.spelling()
  undotted = spelled.replace(".r", ".d").replace("z", "j").replace("q", "k")
  [spelled, undotted].any(text => {
    rough = text.replace(".", "").replace("aa", "a").replace("ii", "i").replace("uu", "u")
    offensive.any(stem => rough.contains(stem))
  })
}

test "ordinary names are plausible" {
  expect is_plausible(Word.of(each("कमला", "प्रियंका", "अनिल", "रामगंज", "स्वाती", "शर्मा")))
}

test "words that Hindi wouldn't have, or that would offend, aren't" {
  expect not is_plausible(Word.of(each("", "र्मल", "णाम", "रामं", "मंना", "किरिन", "मअन", "हरामी")))
}

test "slurs and obscenities are kept out, in Hindi and in the English that their spelling shows" {
  expect not is_plausible(Word.of(each("रान्दाबाद", "रांड", "ढेदलाल", "लवडा", "पाकी", "कुन्तू")))
}

test "the pieces that are taught last neither hide an offensive word nor make a new one" {
  expect not is_plausible(
    Word.of(each("भड़वा", "लौड़ा", "गांड़", "हिज़ड़ा", "क़मीना", "क़ाफ़िर", "नाज़ी", "टट्टा", "फ़ुकर"))
  )
}

test "the sign for ri only goes where Hindi puts it" {
  expect is_plausible(Word.of(each("कृपा", "अमृता", "ऋषि")))
  expect not is_plausible(Word.of(each("रृपा", "प्रृता", "ज़ृमा")))
}

test "the chandrabindu only goes where there's room for it" {
  expect is_plausible(Word.of(each("झाँसी", "पूँजा", "अँबा")))
  expect not is_plausible(Word.of(each("सिँगा", "मोँगा", "ईँटा", "शर्माँत")))
}

test "two letters that may both be typed f are kept apart, where a skip would blame the wrong one" {
  expect not is_plausible(Word.of("फफ़नेर")) and is_plausible(Word.of("फ़फनेर"))
}

test "no name begins with a flapped r" {
  expect is_plausible(Word.of(each("चोपड़ा", "रामगढ़", "ज़ैनब")))
  expect not is_plausible(Word.of(each("ड़ाम", "ढ़ाम")))
}

test "h only follows a letter that it couldn't merge with" {
  expect is_plausible(Word.of(each("महेश", "रोहित")))
  expect not is_plausible(Word.of(each("कहान", "काहान", "चहौली", "सहाय", "मन्दहा")))
}
