// Turns pasted text into a list of names. A word is taken just as it's written, or not at all.
import unicode
import ./words { Flaw, Word }

pub const max_paste_size = 2000
pub const max_syllables = 12

pub type Reason = flawed(Flaw) | too_many_syllables
pub data SetAside { text: Text, reason: Reason }
pub data NameList { names: List<Word> = [], set_aside: List<SetAside> = [] }

pub type PasteRefusal = too_long | nothing_readable(List<SetAside>)

pub fn read_paste(pasted: Str) -> NameList fails PasteRefusal {
  claim (fails :too_long) == (pasted.char_count() > 2000)
  claim if succeeds { not result.names.is_empty() }

  if pasted.char_count() > max_paste_size { fail PasteRefusal.too_long }

  list = sort_out(distinct_words(pasted))
  if list.names.is_empty() { fail PasteRefusal.nothing_readable(list.set_aside) }
  list
}

fn sort_out(words: [Text]) -> NameList {
  // No word is altered or lost. It's set aside, or else it's a name exactly as it's written.
  claim result.names.size + result.set_aside.size == words.size
  claim every text in words {
    (any aside in result.set_aside { aside.text == text })
      or any name in result.names { name.is_exactly(text) }
  }

  claim every name in result.names {
    name.syllables.size <= 12 and any text in words { name.is_exactly(text) }
  }

  var list = NameList {}
  for text in words {
    name = read_name(text) catch reason {
      list.set_aside.push(SetAside { text, reason })
      continue
    }

    list.names.push(name)
  }

  list
}

// In Unicode's normal form, each of the key's dotted letters is two characters.
fn distinct_words(pasted: Str) -> List<Text> {
  var visible = ""
  for char in pasted.chars {
    if not unicode.is_default_ignorable(char) { visible.push_char(char) }
  }

  normal = unicode.nfc(visible)
  var words = List<Text>()
  for word in unicode.split_where(normal, parts_words) {
    if not word.is_empty() and not words.has(word) { words.push(word) }
  }

  words
}

fn parts_words(char: Char) -> Bool {
  char.is_space() or char is ',' | '.' | '-' | '/' | '(' | ')' | '।'
}

fn read_name(text: Str) -> Word fails Reason {
  word = Word.read(text) catch flaw { fail Reason.flawed(flaw) }
  if word.syllables.size > max_syllables { fail Reason.too_many_syllables }
  word
}
