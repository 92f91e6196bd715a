// The whole spelling key, with the reader's standing in each piece.
import ./rules/highlights { unlit }
import ./rules/pieces { Piece, all_pieces }
import ./rules/spellings { accepted_anywhere }
import ./rules/words { Word }
import ./script { DrawnWord }
import ./tiles { Tiles }

table Group  | title: Str                    | summary: Str {
  consonants | "Consonants"                  | "Each carries an “a”, unless a sign replaces it."
  signs      | "Vowel signs and nasal marks" | "They can't stand alone, so each is shown on a faint “k”."
  vowels     | "Vowel letters"               | "These are for a vowel that has no consonant before it."
  clusters   | "Joined clusters"             | "Two consonants join when no vowel comes between them."
}

fn group_of(piece: Piece) -> Group {
  match piece {
    :letter(letter) => if letter.is_vowel() { :vowels } else { :consonants }
    :sign(_) | :nasal_dot | :chandrabindu => :signs
    :cluster(_) | :other_cluster(_) => :clusters
  }
}

pub view KeyScreen() {
  <div class="key-screen">
    <Rules/>
    for group in Group.all {
      <section class="sheet group-{group.name}">
        <h2>{group.title}</h2>
        <p class="muted">{group.summary}</p>
        <Tiles pieces={all_pieces.filter(piece => group_of(piece) == group)}/>
      </section>
    }
  </div>
}

view Rules() {
  live others = accepted_anywhere.map(other => "“{other.text}” for “{other.letter.spelling}”")

  <section class="sheet">
    <h2>"How to spell a name"</h2>
    <p class="muted">"Capitals and spaces don't matter. You may also type {@others.join(", ")}."</p>
    <ul class="rules">
      <Rule example="कमल">"Type each built-in “a”. The last isn't spoken, so it's optional."</Rule>
      <Rule example="किरन">"A vowel sign is typed after its consonant, wherever it's drawn."</Rule>
      <Rule example="प्रभा">"Type a cluster's consonants with nothing between them."</Rule>
      <Rule example="पटेल">
        "A dot goes before each letter that curls the tongue back, and in “.kh” and “.g”."
      </Rule>
    </ul>
  </section>
}

view Rule(example: Str, children: view()) {
  live word = Word.of(example)

  <li>
    <span class="example"><DrawnWord spans={unlit(@word)}/></span>
    <b class="spelling">{@word.spelling()}</b>
    <p>children()</p>
  </li>
}
