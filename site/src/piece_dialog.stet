// All that the page knows about one piece.
import icons { Icon }
import widgets/dialog
import ./form_card { present_name }
import ./meter { Meter }
import ./navigation
import ./note_list { NoteList }
import ./rules/drills { has_familiar_consonant }
import ./rules/pieces { Piece }
import ./rules/standings { Standings }
import ./script { DrawnPiece }
import ./session
import ./wording/notes { lookalike_notes }
import ./wording/tips { kind_of, tip_for, title_of }

pub view PieceDialog(piece: Piece) {
  live can_practise = piece.is_consonant() or has_familiar_consonant(session.standings)

  fn practise() {
    session.practise(piece)
    navigation.go_to(:drill)
    present_name()
  }

  <dialog.Dialog
    class="piece"
    aria-label="The {title_of(piece)}"
    on.close={navigation.close_piece()}
  >
    <div class="portrait">
      <span class="drawing"><DrawnPiece piece={piece}/></span>
      <div>
        <p class="caption">"{kind_of(piece)}"</p>
        <h2 class="spelling">{piece.spelling()}</h2>
        <p>{tip_for(piece)}</p>
        <p class="record muted">
          <Meter level={session.standings.level(piece)}/>
          " {describe_standing(session.standings, piece)}"
        </p>
      </div>
      <button class="ghost icon" aria-label="Close" on.click={navigation.close_piece()}>
        <Icon name={icons.x}/>
      </button>
    </div>
    <NoteList notes={lookalike_notes(piece)}/>
    <footer>
      if not @can_practise {
        <small>"A name for this needs a familiar consonant, so learn one first."</small>
      }
      <button class="primary" disabled={not @can_practise} on.click={practise()}>
        "Read a name with it"
      </button>
    </footer>
  </dialog.Dialog>
}

fn describe_standing(standings: Standings, piece: Piece) -> Text {
  if not standings.has_met(piece) {
    return if standings.is_familiar(piece) {
      "One of the pieces that you start with."
    } else {
      "Not met yet."
    }
  }

  standing = standings.of(piece)
  state = if standings.is_familiar(piece) { "Familiar" } else { "Still weak" }
  "{state}. Read correctly in {standing.times_right.with_noun("name", "names")}, and misread in {standing.times_misread}."
}
