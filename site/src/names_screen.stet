// The screen for names from real forms.
import unicode
import ./desk { Desk, PiecesOfName }
import ./form_card { FormCard, present_name }
import ./own_names
import ./rules/pasting { Reason, SetAside, max_paste_size, max_syllables }
import ./rules/pieces { dot_below, longest_cluster, virama }

pub view NamesScreen() {
  live list = own_names.list

  <Desk word={own_names.name}>
    if own_names.name is some(word) {
      if own_names.place == 0 and not @list.set_aside.is_empty() {
        <p class="alert warning" role="status">
          "{@list.set_aside.size.with_noun("word was", "words were")} set aside. See why below."
        </p>
      }
      <FormCard
        word={word}
        source={:pasted}
        caption="{own_names.place + 1} of {@list.names.size}"
        attempt={own_names.attempt}
        on.answer={own_names.type_answer(value)}
        on.check={own_names.check_answer()}
        on.give_up={own_names.reveal_answer()}
        on.next={own_names.next_name()}
      />
      <PiecesOfName word={word} stage={own_names.attempt.stage}/>
    } else if not @list.names.is_empty() {
      <p class="alert success" role="status">
        "You've finished your list of {@list.names.size.with_noun("name", "names")}."
      </p>
    }
    if not @list.set_aside.is_empty() {
      <section class="sheet" aria-label="Set aside">
        <h2 class="caption">"Set aside"</h2>
        <SetAsideList words={@list.set_aside}/>
      </section>
    }
    <PasteForm/>
  </Desk>
}

view PasteForm() {
  fn submit() {
    own_names.replace_list()
    if own_names.refusal is none { present_name() }
  }

  <form class="sheet" data-never-store="" on.submit={submit()}>
    <label for="pasted">"Paste names in Devanagari"</label>
    // Left to itself, a browser may remember what's in a box, or send it off to check its spelling.
    <textarea
      id="pasted"
      lang="hi"
      rows="3"
      autofocus={own_names.name is none}
      autocomplete="off"
      autocorrect="off"
      spellcheck="false"
      translate="no"
      aria-describedby="pasted-help"
      aria-invalid={if own_names.refusal is not none { "true" }}
      value={own_names.box_text}
      on.input={own_names.type_in_box(value)}
    ></textarea>
    match own_names.refusal {
      none => <p id="pasted-help" class="muted">
        "Up to {max_paste_size.with_commas()} characters, which replace your list. The names are never saved, so reloading empties it."
      </p>
      some(:too_long) => <p id="pasted-help" class="refusal" role="alert">
        "That's more than {max_paste_size.with_commas()} characters, so your list hasn't changed."
      </p>
      some(:nothing_readable(words)) => {
        <p id="pasted-help" class="refusal" role="alert">
          "There's no name there that the key can read, so your list hasn't changed."
        </p>
        if not words.is_empty() { <SetAsideList words={words}/> }
      }
    }
    <button class.primary={own_names.name is none}>"Read these names"</button>
  </form>
}

view SetAsideList(words: List<SetAside>) {
  <ul class="set-aside">
    for word in words key word.text {
      <li><bdi lang="hi" translate="no">{word.text}</bdi> " {explain(word.reason)}"</li>
    }
  </ul>
}

fn explain(reason: Reason) -> Text {
  match reason {
    :flawed(:not_in_key(char)) => "has {quoted(char)}, which the key lacks."
    :flawed(:misplaced_sign(char)) if char == dot_below =>
      "has a dot below, where the key has none."
    :flawed(:misplaced_sign(char)) => "has a misplaced sign, {quoted(char)}."
    :flawed(:final_virama) => "ends in {quoted(virama)}, which the key only has inside a cluster."
    :flawed(:long_cluster) => "has a cluster of over {longest_cluster} consonants."
    :too_many_syllables => "has over {max_syllables} syllables."
  }
}

// A sign is given a dotted circle to sit on, or it would attach itself to the quotation mark.
fn quoted(char: Char) -> Text {
  if not unicode.is_printable(char) { return "a character that can't be shown" }
  if unicode.mark_category(char) is none { "“{char}”" } else { "“◌{char}”" }
}
