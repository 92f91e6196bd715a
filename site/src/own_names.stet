// The names that the reader has pasted, and their place among them. None of this is ever saved.
import ./rules/attempts { Attempt }
import ./rules/pasting { NameList, PasteRefusal, read_paste }
import ./rules/words { Word }
import ./session

// What's in the paste box, and why it was refused if it was.
pub var box_text = ""
pub var refusal: PasteRefusal? = none

pub var list = NameList {}
pub var place = 0
pub var attempt = Attempt {}

// This is none once the list is finished.
pub live name: Word? = @list.names.get(@place)
pub live is_empty = @box_text.is_empty() and @list.names.is_empty()

pub fn type_in_box(text: Str) {
  @box_text = text
  @refusal = none
}

pub fn replace_list() {
  @list = read_paste(@box_text) catch reason {
    @refusal = reason
    return
  }

  go_to(0)
}

pub fn forget() {
  @box_text = ""
  @refusal = none
  @list = NameList {}
  go_to(0)
}

pub fn type_answer(text: Str) { @attempt.type_answer(text) }

pub fn check_answer() {
  word = @name else return
  @attempt = @attempt.checked(typed => session.save_pasted_answer(word, typed))
}

pub fn reveal_answer() { @attempt.give_up() }

pub fn next_name() { go_to(@place + 1) }

fn go_to(next: Int) {
  @place = next
  @attempt = Attempt {}
}
