import ./breakdown { Breakdown }
import ./form_card { FormCard }
import ./new_pieces { NewPieces }
import ./rules/attempts { Stage }
import ./rules/words { Word }
import ./session
import ./side_key { SideKey }

pub view DrillScreen() {
  live word = session.drill.name.word

  <Desk word={@word}>
    if session.is_progress_unreadable {
      <p class="alert warning" role="status">
        "Your saved progress couldn't be read, so you're starting afresh."
      </p>
    }
    <FormCard
      word={@word}
      source={:drill}
      caption={session.drill.name.field.label}
      attempt={session.attempt}
      on.answer={session.type_answer(value)}
      on.check={session.check_answer()}
      on.give_up={session.reveal_answer()}
      on.next={session.next_name()}
    />
    <Pieces word={@word} stage={session.attempt.stage}/>
  </Desk>
}

// The work on a name, with the key beside it.
pub view Desk(word: Word?, children: view()) {
  <div class="drill">
    <div class="work">children()</div>
    <SideKey word={word}/>
  </div>
}

// A name's new pieces until it's answered, and all of them afterward.
pub view Pieces(word: Word, stage: Stage) {
  match stage {
    :asking => <NewPieces word={word}/>
    :marked(review) => <Breakdown review={review} is_answered={true}/>
    :revealed(review) => <Breakdown review={review} is_answered={false}/>
  }
}
