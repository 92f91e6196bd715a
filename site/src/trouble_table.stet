// The pieces that have been misread, with the worst first.
import fields
import extra/data_table
import ./meter { Meter }
import ./navigation
import ./rules/highlights { Span }
import ./rules/pieces { Piece, all_pieces }
import ./rules/progress { Progress }
import ./rules/standings { Level }
import ./rules/words { Word }
import ./script { DrawnPiece, DrawnWord }
import ./session
import ./wording/tips { title_of }

// The table sorts by a row's fields, so a row has the piece's `title` and the name's spelling, in
// `misread_in`, beside the `piece` and the `name` that are drawn. That spelling may be empty.
data Trouble {
  piece: Piece,
  title: Text,
  misread: Int,
  right: Int,
  taken_for: Text,
  name: List<Span>?,
  misread_in: Text,
  level: Level,
}

Trouble is fields.Fields

fn troubles_in(progress: Progress) -> List<Trouble> {
  var troubles = List<Trouble>()
  for piece in all_pieces {
    standing = progress.standings.of(piece)
    if standing.times_misread == 0 { continue }

    name = copy progress.last_misread_in.get(piece)
    troubles.push(Trouble {
      piece,
      title: title_of(piece),
      misread: standing.times_misread,
      right: standing.times_right,
      taken_for: progress.last_taken_for.get(piece) else "",
      name,
      misread_in: name.map(spans => spelling_of(spans)) else "",
      level: standing.level,
    })
  }

  troubles
}

fn spelling_of(spans: [Span]) -> Text {
  Word { syllables: spans.map(span => span.syllable) }.spelling()
}

pub view TroubleTable() {
  live columns = [
    data_table.column("title", "Piece"),
    data_table.column("taken_for", "Last taken for", cell_class: "wrap"),
    data_table.column("misread_in", "Last misread in", cell_class: "wrap"),
    data_table.column("level", "Standing"),
    data_table.column("right", "Read correctly", numeric: true),
    data_table.column("misread", "Misread", numeric: true),
  ]
  live troubles = troubles_in(session.progress)
  live table = data_table.table(
    @troubles,
    row => row.title,
    @columns,
    default_sort: "-misread",
    is_paged: false,
  )

  <data_table.Table
    class="in-pane"
    table={@table}
    label="Pieces that you've misread"
    empty="None so far. Any piece that trips you up will be listed here."
  >
    view cell(row, field) {
      match field {
        "title" => <PieceLink row={row}/>
        "taken_for" if row.taken_for.is_empty() => <span class="muted">"nothing"</span>
        "taken_for" => <span class="spelling">{row.taken_for}</span>
        "misread_in" => <MisreadName row={row}/>
        "level" => <Meter level={row.level}/>
        else => "{@table.cell_text(row, field)}"
      }
    }
  </data_table.Table>
}

view PieceLink(row: Trouble) {
  <button
    class="plain piece"
    aria-label="About the {row.title}"
    on.click={navigation.open_piece(row.piece)}
  >
    <span class="drawing"><DrawnPiece piece={row.piece}/></span>
    {row.title}
  </button>
}

view MisreadName(row: Trouble) {
  if row.name is some(spans) {
    <span class="misread-name">
      <DrawnWord spans={spans}/>
      <span class="spelling">{row.misread_in}</span>
    </span>
  } else {
    <span class="muted">"—"</span>
  }
}
