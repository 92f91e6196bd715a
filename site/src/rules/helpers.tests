import ./answers { read_answer }
import ./marking { Marking, mark }
import ./words { Word }

pub fn marked(word: Str, answer: Str) -> Marking { mark(Word.of(word), read_answer(answer)) }
