import widgets/dialog
import widgets/tabs
import ./drill_screen { DrillScreen }
import ./key_screen { KeyScreen }
import ./names_screen { NamesScreen }
import ./navigation { Screen }
import ./piece_dialog { PieceDialog }
import ./progress_screen { ProgressScreen }
import ./rules/words { Word }
import ./script { DrawnSyllable }
import ./own_names
import ./preferences
import ./session

// Nothing moves a standing but a checked answer, or starting over after a yes.
claim never uses Storage.set except [
  session.check_answer,
  own_names.check_answer,
  session.erase_progress,
  preferences.hide_spellings,
  preferences.use_device_font,
]

claim before session.erase_progress() { dialog.confirm returned true }
claim never uses session.erase_progress except [session.start_over]

view Page() {
  <div class="desk">
    <header>
      <div class="brand">
        <span class="seal" aria-hidden="true">
          <DrawnSyllable syllable={Word.of("ना").syllables[0]}/>
        </span>
        <hgroup>
          <h1>"Reading Names in Devanagari"</h1>
          <p>"Read an invented name, and find out which piece tripped you up."</p>
        </hgroup>
      </div>
      <tabs.Tabs
        id="screens"
        aria-label="Screens"
        items={Screen.all}
        selected={navigation.screen}
        on.select={navigation.go_to(value)}
      >
        view label(screen) { {screen.label} }
      </tabs.Tabs>
    </header>
    <main>
      <tabs.Panel id="screens">
        match navigation.screen {
          :drill => <DrillScreen/>
          :names => <NamesScreen/>
          :key => <KeyScreen/>
          :progress => <ProgressScreen/>
        }
      </tabs.Panel>
    </main>
    if navigation.opened_piece is some(piece) { <PieceDialog piece={piece}/> }
    <dialog.ConfirmDialog/>
  </div>
}
