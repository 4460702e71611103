// A long or unfinished line costs a player nothing. silence.tests has how an unfinished one is
// timed.
import server/scenarios { wait, write_bytes }
import ./clients {
  briefly, connect, expect_news_at, receive, send, start_clock, start_game, take_turns,
}
import ./replies {
  dropped, last_line, pushes_in, too_long, too_long_for_newcomer, waiting, warning, west_is_late,
}
import /src/main { with_server }
import /test/support/sample_games

with scenarios

test "a line may have 256 bytes, and no more" {
  with_server(() => {
    connect(["ann", "bob"])
    ending = each("\n", "\r\n")
    for _ in 0..2 { expect send("ann", "play".pad_end(256) + ending) == waiting }
    expect send("ann", "play".pad_end(257) + ending) == too_long
    reply = write_bytes("bob", "play".pad_end(257) + ending, 1s)
    expect reply.bytes().utf8_lossy() == too_long_for_newcomer and reply.is_closed()
  })
}

test "a player's long line is refused once, and none of it is carried out" {
  line = each("x".repeat(300) + " resign", "resign".pad_end(300), "x".repeat(100_000))
  with_server(() => {
    start_game("ann", "bob", "play otter\n")
    expect send("ann", "{line}\n") == too_long and receive("bob") == ""
    expect last_line(take_turns("l4").0) == "East to move (push 2 of 24)."
  })
}

test "a long line before any command closes the connection, whether or not it's finished" {
  (before, ending) = (each("", "\n"), each("", "\n"))
  with_server(() => {
    connect(["ann"])
    reply = write_bytes("ann", before + "x".repeat(300) + ending, 1s)
    expect reply.bytes().utf8_lossy() == too_long_for_newcomer and reply.is_closed()
  })
}

test "a player can leave a line unfinished for hours, and hears the news meanwhile" {
  begun = each(" ", "x".repeat(300))
  with_server(() => {
    start_game("ann", "bob", "play otter\n")
    expect send("bob", begun) == ""
    wait(2h, jumps: 10)
    expect send("ann", "l4\n", briefly).starts_with("West pushes l4.\n")
    expect receive("bob", briefly).starts_with("West pushes l4.\n")
    if begun != " " {
      expect send("bob", "m5\n") == too_long and receive("ann") == ""
    }

    heard = send("bob", "m5\n")
    expect heard.starts_with("East pushes m5.\n")
    expect last_line(heard) == "West to move (push 3 of 24)."
  })
}

test "a player whose line is unfinished is warned, and loses on time" {
  with_server(() => {
    connect(["ann", "bob"])
    start = start_clock("play", "10 minutes")
    expect send("ann", each(" ", "x".repeat(300))) == ""
    expect_news_at(start, 9m, ann: warning, bob: "")
    expect_news_at(start, 10m, ann: west_is_late, bob: west_is_late)
  })
}

// The first of two players types a line in pieces, and the second only whole lines.
type Slip = spaces(Padding) | pause(Pause) | first_enters(Intent) | second_enters(Intent)

table Padding | size: Size {
  one         | 1
  some_dozens | 120
  nearly_all  | 250
  too_many    | 5000
}

// No sum of these comes near a limit on time, so there are no ties.
table Pause | length: Duration {
  short     | 11m
  long      | 121m
  overnight | 11m * 131
}

type Intent = play | push | resign | rematch

fn Intent.line(self, word: Str, pushes_made: Int) -> Text {
  match self {
    :play => "play {word}"
    :push => sample_games.east_wins.words().get(pushes_made) else "board"
    :resign | :rematch => @name
  }
}

// Cy and Di do all that Ann and Bob do, but without the slips.
test "a line's length and its pauses change nothing, except that a long one is refused" (
  slips: List<Slip>,
) {
  set_time_limit(120s)
  with_server(() => {
    start_game("ann", "bob", "play otter\n")
    start_game("cy", "di", "play heron\n")
    var begun = 0, pushes_made = 0
    for slip in slips {
      var ann = Text(), bob = Text(), cy = Text(), di = Text()
      match slip {
        :spaces(padding) => {
          begun += padding.size
          ann = send("ann", " ".repeat(padding.size), briefly)
        }
        :pause(pause) => wait(pause.length, jumps: 4)
        :first_enters(intent) => {
          line = intent.line("otter", pushes_made)
          ann = send("ann", "{line}\n", briefly)
          cy = if begun + line.size > 256 {
            too_long + send("cy", "\n", briefly)
          } else {
            send("cy", "{intent.line("heron", pushes_made)}\n", briefly)
          }

          begun = 0
        }
        :second_enters(intent) => {
          bob = send("bob", "{intent.line("otter", pushes_made)}\n", briefly)
          di = send("di", "{intent.line("heron", pushes_made)}\n", briefly)
        }
      }

      heard = [ann + receive("ann", briefly), bob + receive("bob", briefly)]
      expect heard == [cy + receive("cy", briefly), di + receive("di", briefly)]
      if heard.any(text => text.contains(dropped)) { break }
      pushes_made += pushes_in(heard[1]).size
      if heard[1].contains("The game begins.") { pushes_made = 0 }
    }
  })
}
