import ./meter { Meter }
import ./navigation
import ./rules/pieces { Piece }
import ./script { DrawnPiece }
import ./session
import ./wording/tips { title_of }

// A grid of pieces, each with its spelling and standing. A tile opens that piece's page.
pub view Tiles(pieces: List<Piece>, hides_spellings: Bool = false) {
  <div class="tiles">
    for piece in pieces key piece {
      <button
        class="plain tile"
        class.unmet={not session.standings.is_introduced(piece)}
        aria-label="About the {title_of(piece)}"
        on.click={navigation.open_piece(piece)}
      >
        <DrawnPiece piece={piece}/>
        <b class="spelling">
          if hides_spellings { "·" } else { "{piece.spelling()}" }
        </b>
        <Meter level={session.standings.level(piece)}/>
      </button>
    }
  </div>
}
