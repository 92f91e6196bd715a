// Introduces the pieces of a name that the reader hasn't met, so that nobody is asked to guess.
import ./rules/pieces { Piece }
import ./script { DrawnPiece }
import ./session
import ./wording/tips { kind_of, tip_for }

pub view NewPieces() {
  live pieces = session.drill.name.word.pieces()
  live unmet = Set.of(@pieces.filter(piece => not session.standings.has_met(piece)))

  if not @unmet.is_empty() {
    <section class="sheet" aria-label="New in this name">
      <h2 class="caption">"New in this name"</h2>
      <ul class="new-pieces">
        for piece in @unmet key piece { <NewPiece piece={piece}/> }
      </ul>
    </section>
  }
}

view NewPiece(piece: Piece) {
  <li>
    <span class="drawing"><DrawnPiece piece={piece}/></span>
    <div>
      <b class="spelling">{piece.spelling()}</b>
      <small>{kind_of(piece)}</small>
      <p>{tip_for(piece)}</p>
    </div>
  </li>
}
