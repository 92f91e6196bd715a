// How far the reader has got with one name.
import ./answers { Refusal }
import ./interpretations { interpret }
import ./marking { mark }
import ./progress { Review }
import ./slots { slots_of }
import ./standings { Standings }
import ./words { Word }

pub type Stage = asking | marked(Review) | revealed(Review)

pub data Attempt { stage: Stage = :asking, answer: Text = "", refusal: Refusal? = none }

pub fn Attempt.type_answer(edit self, text: Str) {
  @answer = text
  @refusal = none
}

// `record` marks the answer and saves the result. It's not called for a name that's done with.
pub fn Attempt.checked(self, record: fn(Str) -> Review fails Refusal) -> Attempt {
  if @stage is not :asking { return self }

  review = record(@answer) catch refusal { return Attempt { ..self, refusal } }
  Attempt { ..self, stage: :marked(review) }
}

// Nothing was misread if nothing was typed, so giving up changes no standing.
pub fn Attempt.give_up(edit self, word: Word, standings: Standings) {
  if @stage is not :asking { return }

  marking = mark(interpret(word, [slots_of(word).flat_map(slot => slot.part.letters())]))
  @stage = :revealed(Review { marking, before: standings, after: standings })
}
