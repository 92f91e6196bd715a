// The pieces that have been misread, with the worst first.
import fields
import extra/data_table
import ./meter { Meter }
import ./navigation
import ./rules/pieces { all_pieces }
import ./rules/progress { Progress }
import ./rules/standings { Level }
import ./script { DrawnPiece }
import ./session
import ./wording/tips { title_of }

// `position` is the piece's place in `all_pieces`.
data Trouble { position: Int, piece: Text, misread: Int, right: Int, taken_for: Text, level: Level }
Trouble is fields.Fields

fn troubles_in(progress: Progress) -> List<Trouble> {
  var troubles = List<Trouble>()
  for position, piece in all_pieces {
    standing = progress.standings.of(piece)
    if standing.times_misread == 0 { continue }
    troubles.push(Trouble {
      position,
      piece: title_of(piece),
      misread: standing.times_misread,
      right: standing.times_right,
      taken_for: progress.last_taken_for.get(piece) else "",
      level: standing.level,
    })
  }

  troubles
}

pub view TroubleTable() {
  live columns = [
    data_table.column("piece", "Piece"),
    data_table.column("taken_for", "Last taken for"),
    data_table.column("level", "Standing"),
    data_table.column("right", "Read correctly", numeric: true),
    data_table.column("misread", "Misread", numeric: true),
  ]
  live troubles = troubles_in(session.progress)
  live table = data_table.table(
    @troubles,
    row => row.piece,
    @columns,
    default_sort: "-misread",
    is_paged: false,
  )

  <data_table.Table
    table={@table}
    label="Pieces that you've misread"
    empty="None so far. Any piece that trips you up will be listed here."
  >
    view cell(row, field) {
      match field {
        "piece" => <PieceLink row={row}/>
        "taken_for" if row.taken_for.is_empty() => <span class="muted">"nothing"</span>
        "taken_for" => <span class="spelling">{row.taken_for}</span>
        "level" => <Meter level={row.level}/>
        else => "{@table.cell_text(row, field)}"
      }
    }
  </data_table.Table>
}

view PieceLink(row: Trouble) {
  live piece = all_pieces[row.position]

  <button
    class="plain piece"
    aria-label="About the {row.piece}"
    on.click={navigation.open_piece(@piece)}
  >
    <span class="drawing"><DrawnPiece piece={@piece}/></span>
    {row.piece}
  </button>
}
