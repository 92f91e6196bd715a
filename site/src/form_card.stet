// The name to read, shown as a box on a form, with the answer and its verdict beneath.
import icons { Icon }
import unicode
import ./milestones { Milestones }
import ./note_list { NoteList }
import ./preferences
import ./rules/answers { Refusal, longest_answer }
import ./rules/attempts { Attempt }
import ./rules/highlights { light_misread, unlit }
import ./rules/marking { Outcome }
import ./rules/standings { Source }
import ./rules/words { Word }
import ./script { DrawnWord, PrintedWord }
import ./wording/notes { notes_for }

pub view FormCard(
  word: Word,
  source: Source,
  caption: Str,
  attempt: Attempt,
  on.answer: Text,
  on.check,
  on.give_up,
  on.next,
) {
  live spans = match attempt.stage {
    :marked(review) => light_misread(review.marking)
    else => unlit(word)
  }

  <section class="sheet form-card" aria-label="The name to read">
    <header>
      <h2 class="caption">{caption}</h2>
      <label>
        <input
          type="checkbox"
          role="switch"
          checked={preferences.uses_device_font}
          on.change={preferences.use_device_font(checked)}
        />
        "Device font"
      </label>
    </header>
    <div id="name" class="name" key={word.text()}>
      if preferences.uses_device_font {
        <PrintedWord spans={@spans}/>
      } else {
        <DrawnWord spans={@spans}/>
      }
    </div>
    if preferences.uses_device_font {
      <small class="muted">"If you see empty boxes, this device has no Devanagari font."</small>
    }
    match attempt.stage {
      :asking => <AnswerForm
        word={word}
        source={source}
        attempt={attempt}
        on.answer={on.answer(value)}
        on.check={on.check()}
        on.give_up={on.give_up()}
      />
      :marked(review) => {
        <Verdict
          word={word}
          answer={attempt.answer}
          outcome={review.marking.outcome()}
          on.next={on.next()}
        />
        <Milestones review={review}/>
        <NoteList notes={notes_for(review.marking)}/>
      }
      :revealed => <Verdict word={word} on.next={on.next()}/>
    }
  </section>
}

// Puts the cursor in the answer box, and brings the box and the name into view. The form does this
// when it appears, so call it only for a name that may replace an unanswered one.
pub fn present_name() {
  Window.focus("answer")

  // The name goes last, so that it's the one that shows if there's no room for both.
  Window.scroll_into_view("answer")
  Window.scroll_into_view("name")
}

view AnswerForm(
  word: Word,
  source: Source,
  attempt: Attempt,
  on.answer: Text,
  on.check,
  on.give_up,
) {
  <form on.mount={present_name()} on.submit={on.check()}>
    <label for="answer">"Type this name, letter for letter"</label>
    <div class="answer-row">
      <input
        id="answer"
        class="spelling"
        autocomplete="off"
        autocapitalize="none"
        autocorrect="off"
        spellcheck="false"
        aria-describedby="answer-help"
        aria-invalid={if attempt.refusal is not none { "true" }}
        value={attempt.answer}
        on.input={on.answer(value)}
      />
      <button class="primary">"Check"</button>
      <button type="button" class="ghost" on.click={on.give_up()}>"Show me"</button>
    </div>
    if attempt.refusal is some(refusal) {
      <p id="answer-help" class="refusal" role="alert">{explain_refusal(refusal, word, source)}</p>
    } else {
      <p id="answer-help" class="muted">
        "A consonant with no vowel sign is followed by “a”. At the end of a name, that “a” is optional."
      </p>
    }
  </form>
}

fn explain_refusal(refusal: Refusal, word: Word, source: Source) -> Text {
  match refusal {
    :empty => "Type the name first, or choose “Show me”."
    :too_long if source == :drill => "No name here takes more than {longest_answer(word)} letters."
    :too_long => "This name takes fewer than {longest_answer(word)} letters."
    :not_in_key('.') =>
      "A dot only goes before t, th, d, dh, n, sh, r, rh, kh or g. Nothing has been marked yet."
    :not_in_key('c') =>
      "The key has “ch” and “chh”, but no “c” by itself. Nothing has been marked yet."
    :not_in_key(char) => "The key has no “{char}”. Nothing has been marked yet."
  }
}

// There's no outcome if the reader asked to be shown the answer.
view Verdict(word: Word, answer: Str = "", outcome: Outcome? = none, on.next) {
  <div class="verdict verdict-{outcome?.name else "revealed"}">
    <div id="verdict">
      <h3>{headline(outcome)}</h3>
      <p>
        "It reads " <b class="spelling reading">{word.spelling()}</b>
        if outcome is some(:nearly | :misread) {
          ", and you typed " <span class="spelling">{unicode.trim(answer)}</span>
        }
        "."
      </p>
    </div>
    // This appears where the form was, so a held Enter or a double click would skip the verdict.
    <button
      class="primary"
      autofocus
      aria-describedby="verdict"
      on.keydown.enter={if event.repeat { event.prevent_default() }}
      on.click={if event.click_count < 2 { on.next() }}
    >
      "Next name" <Icon name={icons.corner_down_left}/>
    </button>
  </div>
}

table headline(outcome: Outcome?) -> Str {
  some(:right)   => "Read correctly"
  some(:nearly)  => "Nearly, and no piece was misread"
  some(:misread) => "Look again at what's highlighted"
  none           => "Skipped, with no change in standing"
}
