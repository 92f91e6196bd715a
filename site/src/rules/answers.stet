// Reads what someone typed as a list of the key's letters.
import unicode
import ./pieces { Letter }

pub const max_answer_size = 40

// An answer that's refused isn't marked, so a slip of the finger costs no piece anything.
pub type Refusal = empty | too_long | not_in_key(Char)

// These spellings are common in names, and whoever types one has read the letter correctly.
pub const other_spellings: List<(Text, Letter)> = [("ee", :ii), ("oo", :uu), ("w", :v), ("f", :ph)]

const spellings: List<(Text, Letter)> =
  Letter.all.map(letter => (Text(letter.spelling), letter)) + other_spellings

pub fn read_answer(answer: Str) -> List<Letter> fails Refusal { read_keys(keys_in(answer)) }

// A space, anywhere in an answer, changes neither its letters nor the reason that it's refused.
pub proof fn spaces_do_not_matter(before: Str, space: Char, after: Str, spaced: Str, plain: Str) {
  require space.is_space()
  require spaced == "{before}{space}{after}" and plain == "{before}{after}"
  claim if read_answer(plain) returns letters { read_answer(spaced) == letters }
  claim if read_answer(plain) fails refusal { read_answer(spaced) fails refusal }

  utf8_one(Int(space))
  prove utf8_chars(spaced).flat_map(key_for) == utf8_chars(plain).flat_map(key_for)
}

// The characters that count, in lower case.
fn keys_in(answer: Str) -> List<Char> {
  claim result == utf8_chars(answer).flat_map(key_for)

  var keys = List<Char>()
  for char in answer.chars {
    if not is_spacing(char) { keys.push(char.lower_ascii()) }
  }

  keys
}

spec fn key_for(code: Int) -> List<Char> {
  if 0 <= code < 0x11_0000 and Char.of(u32(code)) is some(char) and not is_spacing(char) {
    [char.lower_ascii()]
  } else {
    []
  }
}

// Phones and pasted text bring in no-break spaces, and marks that can't be seen at all.
fn is_spacing(char: Char) -> Bool {
  char.is_space() or char == '-' or unicode.is_default_ignorable(char)
}

fn read_keys(keys: [Char]) -> List<Letter> fails Refusal {
  if keys.is_empty() { fail Refusal.empty }
  if keys.size > max_answer_size { fail Refusal.too_long }

  text = keys.map(key => "{key}").join("")
  var rest: Str = text, letters = List<Letter>()
  while not rest.is_empty() { letters.push(read_letter(edit rest)) }
  letters
}

// The longest spelling wins, so "kh" is one letter and not two.
fn read_letter(edit rest: Str) -> Letter fails Refusal {
  fitting = spellings.filter(((spelling, _)) => rest.starts_with(spelling))
  (longest, letter) = fitting.max_by(((spelling, _)) => spelling.size)
    else fail Refusal.not_in_key(rest.next_char() else panic("there's text left to read"))
  rest = rest.trim_prefix(longest)
  letter
}
