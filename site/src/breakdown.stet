// The name taken apart: a box for each syllable, with a column for each piece, in reading order.
import ./meter { Meter }
import ./rules/marking { Mark }
import ./rules/pieces { Letter, Piece, spell }
import ./rules/progress { Review }
import ./rules/slots { Part, slots_of }
import ./rules/words { Syllable, Word }
import ./script { DrawnSyllable }
import ./wording/tips { kind_of }

// For a name that wasn't answered, there's only its spelling to show.
pub view SpelledBreakdown(word: Word) {
  live slots = slots_of(word)

  <Boxes>
    for index, syllable in word.syllables key index {
      <li class="box">
        for place, slot in @slots.filter(slot => slot.syllable == index) key place {
          <div class="column"><Expected part={slot.part} syllable={syllable}/></div>
        }
      </li>
    }
  </Boxes>
}

pub view MarkedBreakdown(review: Review) {
  live marking = review.marking

  <Boxes>
    for index, syllable in @marking.word.syllables key index {
      marks = @marking.marks.filter(mark => mark.fill.slot.syllable == index)
      <li class="box" class.misread={marks.any(mark => mark.is_misread_piece())}>
        for place, mark in marks key place {
          <Strays letters={mark.fill.strays}/>
          <MarkedColumn mark={mark} syllable={syllable} review={review}/>
        }
      </li>
    }
    if not @marking.left_over.is_empty() {
      <li class="box"><Strays letters={@marking.left_over}/></li>
    }
  </Boxes>
}

view Boxes(children: view()) {
  <section class="sheet breakdown" aria-label="Piece by piece">
    <h2 class="caption">"Piece by piece, in reading order"</h2>
    <ol class="syllables">children()</ol>
  </section>
}

view MarkedColumn(mark: Mark, syllable: Syllable, review: Review) {
  <div class="column" class.wrong={mark.is_wrong()}>
    <Expected part={mark.fill.slot.part} syllable={syllable}/>
    <Typed mark={mark}/>
    if mark.piece() is some(piece) and review.marking.deciding_mark(piece) == mark {
      if review.after.has_met(piece) {
        <Change piece={piece} review={review}/>
      } else {
        <small class="unmoved">
          if piece.is_taught() { "not met yet" } else { "no standing" }
        </small>
      }
    }
  </div>
}

// The top of a column, which says what the name has there.
view Expected(part: Part, syllable: Syllable) {
  <div class="drawing">
    if part is :piece(piece) { <DrawnSyllable syllable={syllable} piece={copy piece}/> }
  </div>
  <b class="spelling expected">
    if part == :unspoken_a { "(a)" } else { {spell(part.letters())} }
  </b>
  <small class="kind">
    match part {
      :piece(piece) => "{kind_of(piece)}"
      :built_in_a => "built in"
      :unspoken_a => "unspoken"
    }
  </small>
}

// What was imagined on a letter isn't repeated here, since it has a column of its own.
view Typed(mark: Mark) {
  <span class="spelling typed">
    if mark.fill.slot.part == :unspoken_a and not mark.is_wrong() {
      "✓"
    } else if not mark.is_wrong() {
      "✓ {spell(mark.fill.typed)}"
    } else if mark.fill.typed.is_empty() {
      "✗ –"
    } else {
      "✗ {spell(mark.fill.typed)}"
    }
  </span>
}

view Change(piece: Piece, review: Review) {
  live was = review.before.level(piece)
  live now = review.after.level(piece)

  <span class="change" class.fell={@now < @was}>
    <Meter level={@now} was={@was}/>
    if @now > @was { <small>"+{@now - @was}"</small> }
    if @now < @was { <small>"−{@was - @now}"</small> }
  </span>
}

view Strays(letters: List<Letter>) {
  if not letters.is_empty() {
    <div class="column wrong">
      <small class="kind">"extra"</small>
      <span class="spelling typed">"✗ {spell(letters)}"</span>
    </div>
  }
}
