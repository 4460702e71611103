// The words for each way in which a command can be refused.
import ./game { Illegal }
import ./protocol { ParseError }
import ./river { CannotPush }

pub type SeatError =
  | not_playing
  | already_playing
  | not_practice
  | not_ready
  | nothing_to_be_ready_for
  | no_rematch

pub table for_line(error: ParseError) -> Str {
  :unknown_command => "that isn't a command (help lists them)"
  :no_such_cell    => "there's no such cell"
}

pub table for_seat(error: SeatError) -> Str {
  :not_playing             => "you aren't in a game"
  :already_playing         => "you're already in a game"
  :not_practice            => "hints are only for practice"
  :not_ready               => "your game against a person has begun (type ready)"
  :nothing_to_be_ready_for => "there's nothing to be ready for"
  :no_rematch              => "there's no rematch to be had"
}

pub table for_game(error: Illegal) -> Str {
  :game_over        => "the game is over"
  :not_your_turn    => "it isn't your turn"
  :repeats_position => "that would recreate an earlier position"
}

pub table for_river(error: CannotPush) -> Str {
  :not_river => "the river doesn't run there"
  :fixed_end => "the river's ends don't move"
  :straight  => "the river is straight there"
  :off_board => "that would push the river off the board"
}
