// Which screen is showing, and which piece is open in front of it.
import ./rules/pieces { Piece }

pub table Screen | label: Str {
  drill          | "Read names"
  names          | "Your names"
  key            | "Spelling key"
  progress       | "Progress"
}

pub var screen = Screen.drill
pub var opened_piece: Piece? = none

pub fn go_to(next: Screen) {
  @screen = next
  @opened_piece = none
}

pub fn open_piece(piece: Piece) { @opened_piece = piece }

pub fn close_piece() { @opened_piece = none }
