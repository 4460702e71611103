import random
import ./game { after }
import ./model { Board }

fn best_names(game: Game, level: Level) -> List<Text> {
  best_bends(game, level).map(bend => "{bend}").sorted()
}

fn answers(bends: Str, level: Level) -> Text { best_names(after(bends), level).join(" ") }

test answers {
  "", :easy     => "l4 n2 q7 r10 s9"
  "", :hard     => "h4"
  "h4", :easy   => "i3"
  "h4", :medium => "i3"
  "h4", :hard   => "n10"
  "i7", :easy   => "g5 g7 j8"
  "i7", :medium => "g7"
  "i7", :hard   => "j8"
  "l4", :medium => "j4"
}

// ## Against the model

// A game of that many random pushes, and the model's boards for it.
fn random_game(seed: u64, pushes: Int) -> (Game, List<Board>) {
  var game = Game(), boards: List<Board> = [model.opening()], rng = random.new(seed)
  for _ in 0..pushes {
    (bend, outcome) = rng.choice(model.allowed(boards)) else break
    game = game.after(hex.cells(model.name_of(bend))[0])
    boards.push(outcome.board)
  }

  (game, boards)
}

test "easy and medium find just the best pushes, at any point in a game" (seed: u64) {
  set_time_limit(120s)
  (game, boards) = random_game(seed, Int(seed % 25))
  expect best_names(game, :easy) == model.best_pushes(boards, 1).sorted()
  expect best_names(game, :medium) == model.best_pushes(boards, 2).sorted()
}

// The model is too slow to try this on many games.
test "hard finds just the best pushes, and looks no further than the game's end" {
  set_time_limit(120s)
  (game, boards) = random_game(1, each(2, 11, 20, 21, 22, 23, 24))
  expect best_names(game, :hard) == model.best_pushes(boards, 4).sorted()
}
