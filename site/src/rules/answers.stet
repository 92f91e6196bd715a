// Reads what someone typed as a list of the key's letters.
import ./pieces { Letter }

pub const max_answer_size = 40

// An answer that's refused isn't marked, so a slip of the finger costs no piece anything.
pub type Refusal = empty | too_long | not_in_key(Char)

// These spellings are common in names, and whoever types one has read the letter correctly.
pub const other_spellings: List<(Text, Letter)> = [("ee", :ii), ("oo", :uu), ("w", :v), ("f", :ph)]

const spellings: List<(Text, Letter)> =
  Letter.all.map(letter => (Text(letter.spelling), letter)) + other_spellings

pub fn read_answer(answer: Str) -> List<Letter> fails Refusal {
  if answer.char_count() > max_answer_size { fail Refusal.too_long }

  lowered = answer.lower_ascii().replace("-", " ")
  var letters = List<Letter>()
  for chunk in lowered.words() {
    var rest = chunk
    while not rest.is_empty() { letters.push(read_letter(edit rest)) }
  }

  if letters.is_empty() { fail Refusal.empty }
  letters
}

// The longest spelling wins, so "kh" is one letter and not two.
fn read_letter(edit rest: Str) -> Letter fails Refusal {
  fitting = spellings.filter(((spelling, _)) => rest.starts_with(spelling))
  (longest, letter) = fitting.max_by(((spelling, _)) => spelling.size)
    else fail Refusal.not_in_key(rest.next_char() else panic("there's text left to read"))
  rest = rest.trim_prefix(longest)
  letter
}
