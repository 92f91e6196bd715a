// The pieces that have been misread, with the worst first.
import fields
import extra/data_table
import ./meter { Meter }
import ./navigation
import ./rules/pieces { Piece, all_pieces }
import ./rules/progress { Progress }
import ./rules/standings { Level }
import ./rules/words { Word }
import ./script { DrawnPiece, DrawnWord }
import ./session
import ./wording/tips { title_of }

// `position` is the piece's place in `all_pieces`. `misread_in` is the name's spelling, which its
// column is sorted by, and is empty if there's no name.
data Trouble {
  position: Int,
  piece: Text,
  misread: Int,
  right: Int,
  taken_for: Text,
  misread_in: Text,
  level: Level,
}

Trouble is fields.Fields

fn troubles_in(progress: Progress) -> List<Trouble> {
  var troubles = List<Trouble>()
  for position, piece in all_pieces {
    standing = progress.standings.of(piece)
    if standing.times_misread == 0 { continue }
    troubles.push(Trouble {
      position,
      piece: title_of(piece),
      misread: standing.times_misread,
      right: standing.times_right,
      taken_for: progress.last_taken_for.get(piece) else "",
      misread_in: spelling_of_name(progress, piece),
      level: standing.level,
    })
  }

  troubles
}

fn spelling_of_name(progress: Progress, piece: Piece) -> Text {
  spans = progress.last_misread_in.get(piece) else return ""
  Word { syllables: spans.map(span => span.syllable) }.spelling()
}

pub view TroubleTable() {
  live columns = [
    data_table.column("piece", "Piece"),
    data_table.column("taken_for", "Last taken for", cell_class: "wrap"),
    data_table.column("misread_in", "Last misread in", cell_class: "wrap"),
    data_table.column("level", "Standing"),
    data_table.column("right", "Read correctly", numeric: true),
    data_table.column("misread", "Misread", numeric: true),
  ]
  live troubles = troubles_in(session.progress)
  live table = data_table.table(
    @troubles,
    row => row.piece,
    @columns,
    default_sort: "-misread",
    is_paged: false,
  )

  <data_table.Table
    class="in-pane"
    table={@table}
    label="Pieces that you've misread"
    empty="None so far. Any piece that trips you up will be listed here."
  >
    view cell(row, field) {
      match field {
        "piece" => <PieceLink row={row}/>
        "taken_for" if row.taken_for.is_empty() => <span class="muted">"nothing"</span>
        "taken_for" => <span class="spelling">{row.taken_for}</span>
        "misread_in" => <MisreadName row={row}/>
        "level" => <Meter level={row.level}/>
        else => "{@table.cell_text(row, field)}"
      }
    }
  </data_table.Table>
}

view PieceLink(row: Trouble) {
  live piece = all_pieces[row.position]

  <button
    class="plain piece"
    aria-label="About the {row.piece}"
    on.click={navigation.open_piece(@piece)}
  >
    <span class="drawing"><DrawnPiece piece={@piece}/></span>
    {row.piece}
  </button>
}

view MisreadName(row: Trouble) {
  if session.progress.last_misread_in.get(all_pieces[row.position]) is some(spans) {
    <span class="misread-name">
      <DrawnWord spans={spans}/>
      <span class="spelling">{row.misread_in}</span>
    </span>
  } else {
    <span class="muted">"—"</span>
  }
}
