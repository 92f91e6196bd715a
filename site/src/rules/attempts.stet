// How far the reader has got with one name.
import ./answers { Refusal }
import ./progress { Review }

pub type Stage = asking | marked(Review) | revealed

pub data Attempt { stage: Stage = :asking, answer: Text = "", refusal: Refusal? = none }

pub fn Attempt.type_answer(edit self, text: Str) {
  @answer = text
  @refusal = none
}

// `record` marks the answer and saves the result. It's not called for a name that's done with.
pub fn Attempt.checked(self, record: fn(Str) -> Review fails Refusal) -> Attempt {
  if @stage is not :asking { return self }

  review = record(@answer) catch refusal { return Attempt { ..self, refusal } }
  Attempt { ..self, stage: :marked(review) }
}

// Nothing is marked, so giving up changes no standing.
pub fn Attempt.give_up(edit self) {
  if @stage is :asking { @stage = :revealed }
}
