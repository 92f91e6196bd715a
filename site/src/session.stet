// The page's state: the saved progress, and the name that's being read.
import random
import storage
import ./rules/answers { Refusal }
import ./rules/attempts { Attempt }
import ./rules/course { next_drill }
import ./rules/drills { Drill, make_drill }
import ./rules/pieces { Piece }
import ./rules/progress { Progress, Review }
import ./rules/standings { Source }
import ./rules/words { Word }

// How many names go by before one may be repeated.
const names_remembered = 30

const storage_key = "progress"

live saved = storage.slot(storage_key, Progress {})
pub live progress = @saved.value
pub live standings = @progress.standings
pub live is_progress_unreadable = @saved.is_unreadable

pub var drill = deal(none, [])
pub var attempt = Attempt {}
var recent: List<Word> = []

pub fn type_answer(text: Str) { @attempt.type_answer(text) }

pub fn check_answer() {
  word = @drill.name.word
  @attempt = @attempt.checked(typed => save_answer(word, typed, :drill))
}

pub fn save_pasted_answer(word: Word, typed: Str) -> Review fails Refusal {
  review = save_answer(word, typed, :pasted)

  // The drill's name would otherwise have a second weak piece.
  if @attempt.stage is :asking and review.weakens(@drill.name.word) { next_name() }
  review
}

fn save_answer(word: Word, typed: Str, source: Source) -> Review fails Refusal {
  @saved.change(it => it.record_answer(word, typed, source))
}

pub fn reveal_answer() { @attempt.give_up() }

pub fn next_name() {
  claim before begin(next) { last deal returned next }

  remember_name()
  begin(deal(@drill.focus, @recent))
}

pub fn practise(piece: Piece) {
  remember_name()
  var rng = new_rng()
  begin(make_drill(piece, @standings, @recent, edit rng))
}

pub fn start_over() {
  // The name that was showing was made from pieces that are now forgotten.
  claim after erase_progress() returned _ { begin called }
  claim before begin(next) { last deal returned next }

  erase_progress()
  begin(deal(none, @recent))
}

fn erase_progress() {
  if @saved.is_unreadable { set_aside_unreadable_text() }
  @saved.set(Progress {})
}

// The slot does this when it saves, but it doesn't save a value that's the same as its default.
fn set_aside_unreadable_text() {
  text = Storage.get(:local, storage_key) else return
  if Storage.set(:local, "{storage_key}.unread", text) {
    _ = Storage.set(:local, storage_key, none)
  }
}

fn remember_name() {
  @recent.push(@drill.name.word)
  if @recent.size > names_remembered { _ = @recent.remove(0) }
}

fn begin(next: Drill) {
  // However a name is dealt, it's made for this reader as they stand now.
  proved require next.suits(@standings)

  @drill = next
  @attempt = Attempt {}
}

fn deal(last_focus: Piece?, to_avoid: [Word]) -> Drill {
  claim result.suits(@standings)

  // A name with no weak piece suits the reader too, but would teach them nothing.
  claim if @standings.is_familiar(result.focus) {
    every piece: Piece { @standings.is_familiar(piece) or not piece.is_taught() }
  }

  var rng = new_rng()
  next_drill(@standings, last_focus, to_avoid, edit rng)
}

fn new_rng() -> random.Rng { random.new(Random.bytes(8).load_le64(0)) }
