// Reads what someone typed for a name. This is the whole way from that text to a marking.
//
// 1. Spaces and capitals are dropped, and what's left may be refused.
// 2. The text is read as the key's letters, by the spellings in spellings.stet. Those can run
//    together, so the name has to say where they part.
//    - A right answer is cut by the name's own spellings, in typings.stet.
//    - A wrong one is read by the longest spellings, which run_together.stet may then part.
//    - If it's the name with a gap, gaps.stet reads it a second way, by the syllables that remain.
// 3. interpretations.stet chooses a reading, and shares out its letters among the name's slots.
//    It takes off the last "a" (last_a.stet), cuts the vowels that a slip ran together
//    (run_together.stet), and then tries a gap (gaps.stet). alignment.stet does each sharing out.
// 4. marking.stet marks each slot, with its slip (slips.stet) and what was added (imagined.stet).
//
// `read_answer` takes the first three steps, and `mark` takes the last.
import unicode
import ./gaps { cut_around_gap }
import ./interpretations { Interpretation, interpret }
import ./pieces { Letter }
import ./run_together { part_spellings }
import ./slots { slots_of, spells }
import ./spellings { Spelling, spellings }
import ./typings { can_be_cut, cut_to_fit }
import ./words { Word }

pub const max_answer_size = 40

// An answer that's refused isn't marked, so a slip of the finger costs no piece anything.
pub type Refusal = empty | too_long | not_in_key(Char)

pub fn read_answer(word: Word, answer: Str) -> Interpretation fails Refusal {
  claim if succeeds { result.word == word }

  read_keys(word, keys_in(answer))
}

// The longest wrong answer that's marked. A long name needs more room for its slips.
pub fn longest_answer(word: Word) -> Int { max(max_answer_size, word.spelling().size * 3 / 2) }

// A space, anywhere in an answer, changes neither its letters nor the reason that it's refused.
pub proof fn spaces_do_not_matter(
  word: Word,
  before: Str,
  space: Char,
  after: Str,
  spaced: Str,
  plain: Str,
) {
  require space.is_space()
  require spaced == "{before}{space}{after}" and plain == "{before}{after}"
  claim if read_answer(word, plain) returns answer { read_answer(word, spaced) == answer }
  claim if read_answer(word, plain) fails refusal { read_answer(word, spaced) fails refusal }

  utf8_one(Int(space))
  prove utf8_chars(spaced).flat_map(key_for) == utf8_chars(plain).flat_map(key_for)
}

// The characters that count, in lower case.
fn keys_in(answer: Str) -> List<Char> {
  claim result == utf8_chars(answer).flat_map(key_for)

  var keys = List<Char>()
  for char in answer.chars {
    if not is_spacing(char) { keys.push(char.lower_ascii()) }
  }

  keys
}

spec fn key_for(code: Int) -> List<Char> {
  if 0 <= code < 0x11_0000 and Char.of(u32(code)) is some(char) and not is_spacing(char) {
    [char.lower_ascii()]
  } else {
    []
  }
}

// Phones and pasted text bring in no-break spaces, and marks that can't be seen at all.
fn is_spacing(char: Char) -> Bool {
  char.is_space() or char == '-' or unicode.is_default_ignorable(char)
}

fn read_keys(word: Word, keys: [Char]) -> Interpretation fails Refusal {
  if keys.is_empty() { fail Refusal.empty }
  read_text(word, keys.map(key => "{key}").join(""))
}

fn read_text(word: Word, text: Str) -> Interpretation fails Refusal {
  // Text that can be cut into the name's spellings is right, however long it is.
  claim if can_be_cut(slots_of(word), text) { succeeds and spells(slots_of(word), result.letters) }

  slots = slots_of(word)
  if cut_to_fit(slots, text) is some(letters) { return interpret(word, [letters]) }
  if text.char_count() > longest_answer(word) { fail Refusal.too_long }

  var readings: List<List<Letter>> = [part_spellings(slots, longest_spellings(text))]
  if cut_around_gap(slots, text) is some(cut) and cut != readings[0] { readings.push(cut) }
  interpret(word, readings)
}

// The longest spelling wins, so "kh" is one letter and not two.
fn longest_spellings(text: Str) -> List<Spelling> fails Refusal {
  var rest = text, found = List<Spelling>()
  while not rest.is_empty() {
    fitting = spellings.filter(spelling => rest.starts_with(spelling.text))
    longest = fitting.max_by(spelling => spelling.text.size)
      else fail Refusal.not_in_key(rest.next_char() else panic("there's text left to read"))
    rest = rest.trim_prefix(longest.text)
    found.push(longest)
  }

  found
}
