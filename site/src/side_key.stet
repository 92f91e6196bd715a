// The part of the key that the reader has reached, to glance at while reading.
import ./preferences
import ./rules/pieces { all_pieces }
import ./rules/standings { familiar_level }
import ./rules/words { Word }
import ./session
import ./tiles { Tiles }

pub view SideKey(word: Word?) {
  live known = all_pieces.filter(piece => {
    session.standings.is_introduced(piece) or word?.has(piece) == true
  })

  // The weak pieces come first, since they're the ones that get looked up.
  live weakest_first = @known.sorted_by(piece => session.standings.is_familiar(piece))

  live familiar = session.standings.familiar_count()

  <aside class="sheet" aria-label="Your pieces">
    <header>
      <h2 class="caption">"Your pieces"</h2>
      <label>
        <input
          type="checkbox"
          role="switch"
          checked={preferences.hides_spellings}
          on.change={preferences.hide_spellings(checked)}
        />
        "Hide spellings"
      </label>
    </header>
    <progress aria-labelledby="familiar" max={all_pieces.size} value={@familiar}></progress>
    <p id="familiar">"{@familiar} of {all_pieces.size} pieces are familiar"</p>
    <div class="scroller">
      <Tiles pieces={@weakest_first} hides_spellings={preferences.hides_spellings}/>
    </div>
    <p class="muted">
      "A piece gains a pip when you read it, and loses two when you misread it. With {familiar_level} it's familiar. "
      if @familiar < all_pieces.size {
        "Each invented name is built round one piece that isn't."
      } else {
        "They all are, so each invented name now reviews one that stands lowest."
      }
    </p>
  </aside>
}
