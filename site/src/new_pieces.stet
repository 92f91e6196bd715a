// Introduces the pieces of a name that the reader hasn't met, so that nobody is asked to guess.
import ./rules/pieces { Piece }
import ./rules/words { Syllable, Word }
import ./script { DrawnSyllable }
import ./session
import ./wording/tips { kind_of, tip_for }

pub view NewPieces(word: Word) {
  live unmet = Set.of(
    word.pieces().filter(piece => piece.is_taught() and not session.standings.has_met(piece))
  )

  if not @unmet.is_empty() {
    <section class="sheet" aria-label="New in this name">
      <h2 class="caption">"New in this name"</h2>
      <ul class="new-pieces">
        for piece in @unmet key piece {
          syllable = word.syllables.first_where(syllable => syllable.has(piece)) else continue
          <NewPiece piece={piece} syllable={syllable}/>
        }
      </ul>
    </section>
  }
}

view NewPiece(piece: Piece, syllable: Syllable) {
  <li>
    <span class="drawing"><DrawnSyllable syllable={syllable} piece={copy piece}/></span>
    <div>
      <b class="spelling">{piece.spelling()}</b>
      <small>{kind_of(piece)}</small>
      <p>{tip_for(piece)}</p>
    </div>
  </li>
}
