import ./script { DrawnSyllable }
import ./wording/notes { Figure, Note }

pub view NoteList(notes: List<Note>) {
  <ul class="notes">
    for index, note in notes key index {
      <li>
        <div class="figures">
          for place, figure in note.figures key place { <CaptionedFigure figure={figure}/> }
        </div>
        <div class="words"><h4>{note.title}</h4><p>{note.text}</p></div>
      </li>
    }
  </ul>
}

view CaptionedFigure(figure: Figure) {
  <figure>
    <DrawnSyllable syllable={figure.syllable} piece={figure.piece} ring={figure.ring}/>
    <figcaption class="spelling">{figure.caption}</figcaption>
  </figure>
}
