fn after(bends: Str) -> Game {
  var current = Game()
  for bend in hex.cells(bends) { _ = current.play(current.turn(), bend) }
  current
}

test "a push's news has all that it did" {
  before = after("l4")
  expect news(:east, before.position(), before.preview(hex.cells("m5")[0])) == """
    East pushes m5.
    It erodes o5 n6 l6.
    It leaves West an oxbow lake of 9 cells.
    It hands West the farms at i5 j6.
    """

  other = after("n2")
  expect news(:east, other.position(), other.preview(hex.cells("m3")[0]))
    .contains("\nIt washes away the farm at k3.")
}

test "the list of moves has each one's points and effects" {
  lines = moves(after("l4")).lines().map(line => copy line)
  expect lines[0] == "Bend West East"
  expect lines.has("s9     +2   -3  erodes t8 u9 t10")  // The silt at l4 becomes a farm too.
  expect lines.has(
    "m5    +33   -7  erodes o5 n6 l6, leaves West an oxbow lake of 9 cells, hands West the farms at i5 j6"
  )
  expect lines.size == 1 + after("l4").legal_pushes().size
}

test "only the player whose turn it is gets the list of bends" {
  expect status(Game(), :west) == "Your move, West (push 1 of 24): n2 l4 h4 g5 i7 q7 s9 r10 n10 l12"
  expect status(Game(), :east) == "West to move (push 1 of 24)."
}

test "the result gives the winner's score first" {
  won = after("h4 r10 l12 j4 i7 g7 m11 o11 n10 l10 k11 f8 j12 h6 n2 i7 p2 h8 g9 h12 g11 r2 i11 e9")
  expect status(won, :west) == "Game over: East wins, 105 to 62."
  drawn = after("l4 n2 l12 h4 i3 f4 k3 k11 h2 j10 j2 l10 q7 i3 j4 k5 m7 l8 j12 k3 m9 j4 i11 m11")
  expect status(drawn, :west) == "Game over: a draw, 96 to 96."
}

test "the board shows each kind of cell under its letter" {
  current = after("l4 m5 s9")
  expect board(current.position(), current.legal_pushes()) == """
        a b c d e f g h i j k l m n o p q r s t u v w x y
     1              .   .   .  ~~~  +   +   +               1   source at m1
     2            .   .   .   .  ~~>  +   +   +             2
     3          .   .   .   W  <~~  +   +   +   +           3
     4        .   .  (w) (w)  W  ~~~  +   +   +   +         4   West East   points
     5      .   .  (w)  W  (w)  W  ~~>  +   +   +   +       5    .    +   land 1
     6    .   .   .  (w)  W  (w) <~~  +   +   +   +   +     6    w    e   silt 1
     7  .   .   .   .  (w) (w) (w) <~~ ~~>  +   +   +   +   7    W    E   farm 2
     8    .   .   .   .   .   .   .   W  <~~ ~~>  +   +     8   (w)  (e)  lake 3
     9      .   .   .   .   .   .   .   W   w  ~~>  +       9
    10        .   .   .   .   .  <~~ ~~~ ~~~ ~~>  +        10   <~~  ~~>  bends
    11          .   .   .   .  ~~~  E   +   +   +          11
    12            .   .   .  <~~  +   +   +   +            12
    13              .   .   .  ~~~  +   +   +              13   sea below m13
        a b c d e f g h i j k l m n o p q r s t u v w x y
    West has 92 points: land 50, silt 1, farm 7, lake 9.
    East has 43 points: land 41, silt 0, farm 1, lake 0.
    """
}
