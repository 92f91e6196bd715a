// What the reader's answers add up to: how they slip, and on which pieces.
import widgets/dialog
import ./navigation
import ./own_names
import ./rules/pieces { all_pieces }
import ./rules/slips { SlipKind }
import ./session
import ./trouble_table { TroubleTable }
import ./wording/notes { title_for }

pub view ProgressScreen() {
  live progress = session.progress

  <div class="progress-screen">
    <section class="sheet">
      <dl class="stats">
        <div><dt>"Names read"</dt><dd>{@progress.names_read.with_commas()}</dd></div>
        <div><dt>"Exactly right"</dt><dd>{@progress.names_right.with_commas()}</dd></div>
        <div>
          <dt>"Familiar pieces"</dt>
          <dd>"{session.standings.familiar_count()} of {all_pieces.size}"</dd>
        </div>
      </dl>
    </section>
    <section class="sheet">
      <h2>"How you slip"</h2>
      <SlipBars/>
    </section>
    <section class="sheet">
      <h2>"Pieces that you've misread"</h2>
      <TroubleTable/>
    </section>
    <footer>
      <span class="muted">"Your progress is kept in this browser, and is sent nowhere."</span>
      <button
        disabled={
          @progress.names_read == 0 and not session.is_progress_unreadable and own_names.is_empty
        }
        on.click={await start_over()}
      >
        "Start over"
      </button>
    </footer>
  </div>
}

view SlipBars() {
  live most = SlipKind.all.map(kind => session.progress.times_slipped(kind)).max() else 0

  <ul class="slips">
    for kind in SlipKind.all {
      times = session.progress.times_slipped(kind)
      <li>
        <span>"{title_for(kind)}"</span>
        <span class="track">
          <span class="bar" style.width="{100 * times / max(@most, 1)}%"></span>
        </span>
        <b>{times.with_noun("name", "names")}</b>
      </li>
    }
  </ul>
}

fn start_over() {
  is_sure = await dialog.confirm(
    "Start over?",
    detail: "Every piece's standing will be erased from this browser, and so will any names that you've pasted.",
    accept: "Erase my progress",
    is_destructive: true,
  )
  if not is_sure { return }

  session.start_over()
  own_names.forget()
  navigation.go_to(:drill)
}
