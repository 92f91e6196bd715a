// What "Read names" and "Your names" both have around the form card.
import ./breakdown { MarkedBreakdown, SpelledBreakdown }
import ./new_pieces { NewPieces }
import ./rules/attempts { Stage }
import ./rules/words { Word }
import ./side_key { SideKey }

// The work on a name, with the key beside it.
pub view Desk(word: Word?, children: view()) {
  <div class="drill">
    <div class="work">children()</div>
    <SideKey word={word}/>
  </div>
}

// A name's new pieces until it's answered, and all of them afterward.
pub view PiecesOfName(word: Word, stage: Stage) {
  match stage {
    :asking => <NewPieces word={word}/>
    :marked(review) => <MarkedBreakdown review={review}/>
    :revealed => <SpelledBreakdown word={word}/>
  }
}
