// The screen for invented names.
import ./desk { Desk, PiecesOfName }
import ./form_card { FormCard }
import ./session

pub view DrillScreen() {
  live word = session.drill.name.word

  <Desk word={@word}>
    if session.is_progress_unreadable {
      <p class="alert warning" role="status">
        "Your saved progress couldn't be read, so you're starting afresh."
      </p>
    }
    <FormCard
      word={@word}
      source={:drill}
      caption={session.drill.name.field.label}
      attempt={session.attempt}
      on.answer={session.type_answer(value)}
      on.check={session.check_answer()}
      on.give_up={session.reveal_answer()}
      on.next={session.next_name()}
    />
    <PiecesOfName word={@word} stage={session.attempt.stage}/>
  </Desk>
}
