// The views that draw Devanagari. Each takes whole syllables, so none can show a sign by itself.
import ./lettering/layout { Drawing, draw }
import ./lettering/tells { Spot }
import ./rules/drills { plainest_syllable }
import ./rules/highlights { Span }
import ./rules/pieces { Piece }
import ./rules/words { Syllable }

// The room around the letters, in the lettering's units, which leaves space for signs.
const margin = 14
const top = -62
const height = 214

pub view DrawnWord(spans: List<Span>) {
  live drawings = spans.map(span => draw(span.syllable))
  live width = @drawings.sum(drawing => drawing.width)

  <svg
    class="script"
    role="img"
    lang="hi"
    aria-label={spans.map(span => span.syllable.text()).join("")}
    viewBox="{-margin} {top} {@width + 2 * margin} {height}"
  >
    for index, span in spans key index {
      if span.is_lit {
        left = @drawings[..index].sum(drawing => drawing.width)
        <rect
          class="highlight"
          x={left}
          y={top}
          width={@drawings[index].width}
          height={height}
          rx="12"
        />
      }
    }
    for index, span in spans key index {
      <g
        class="syllable"
        class.lit={span.is_lit}
        data-text={span.syllable.text()}
        transform="translate({@drawings[..index].sum(drawing => drawing.width)})"
      >
        <Strokes drawing={@drawings[index]}/>
      </g>
    }
  </svg>
}

// The same word as text, in whatever Devanagari font the device has.
pub view PrintedWord(spans: List<Span>) {
  <p class="printed" lang="hi" translate="no">
    for index, span in spans key index {
      <span class="syllable" class.lit={span.is_lit}>{span.syllable.text()}</span>
    }
  </p>
}

// One syllable. If `piece` is given, the rest of the syllable is still there, in fainter ink.
pub view DrawnSyllable(syllable: Syllable, piece: Piece? = none, ring: Spot? = none) {
  live drawing = draw(syllable)

  <svg
    class="script"
    role="img"
    lang="hi"
    aria-label={syllable.text()}
    viewBox="{-margin} {top} {@drawing.width + 2 * margin} {height}"
  >
    if ring is some((x, y)) { <circle class="ring" cx={x} cy={y} r="30"/> }
    <Strokes drawing={@drawing} piece={piece}/>
  </svg>
}

// A piece as a primer would show it, with a faint "k" to carry it if it's a sign.
pub view DrawnPiece(piece: Piece) {
  <DrawnSyllable syllable={plainest_syllable(piece, :k)} piece={copy piece}/>
}

view Strokes(drawing: Drawing, piece: Piece? = none) {
  // The inked strokes go last, so that no faint one crosses them.
  for index, stroke in drawing.strokes.sorted_by(stroke => stroke.piece == piece) key index {
    <path
      class.faint={piece is not none and stroke.piece != piece}
      d={stroke.path}
      transform="translate({stroke.x})"
    />
  }
}
