// Hints, which are only for practice.
import tasks
import server/scenarios
import ./clients { connect, receive, send, start_game }
import ./replies {
  no_hints, not_playing, practice_ends, pushes_in, too_long, type_ready, waiting, west_resigns,
}
import /src/main { with_server }

with scenarios

test "a hint is hard's push, and changes nothing" {
  with_server(() => {
    connect(["ann"])
    _ = send("ann", "practice hard east\n")
    before = send("ann", "board\n")
    expect send("ann", "hint\nboard\n") == "Hint: push n10.\n{before}"
  })
}

test "a hint is hard's at any level, and leaves the computer at its own" {
  with_server(() => {
    connect(["ann"])
    _ = send("ann", "practice {each("easy", "medium")}\n")
    expect send("ann", "hint\n") == "Hint: push h4.\n"
    expect pushes_in(send("ann", "h4\n")) == ["West pushes h4.", "East pushes i3."]
  })
}

test "lines that come with a hint are answered after it, in order" {
  with_server(() => {
    connect(["ann"])
    heard = send("ann", "practice hard\nhint\n{"x".repeat(300)}\nresign\n")
    (_, after_prompt) = heard.cut_text("Your move, West (push 1 of 24): ")
    expect after_prompt?.cut('\n').1 == "Hint: push h4.\n{too_long}{west_resigns}"
  })
}

test "a hint is refused against a person, and outside a game" {
  with_server(() => {
    start_game("ann", "bob")
    for player in ["ann", "bob"] { expect send(player, "hint\n") == no_hints }
    connect(["cy"])
    expect send("cy", "hint\nplay\nhint\n") == not_playing + waiting + not_playing
  })
}

test "a hint that's asked for as an opponent comes is given before the new game, or refused" {
  set_time_limit(120s)
  with_server(() => {
    connect(["ann", "bob"])
    _ = send("ann", "play\npractice\n")
    (ann, _) =
      simulate(only: [], () => tasks.all(() => send("ann", "hint\n"), () => send("bob", "play\n")))
    heard = ann + receive("ann")
    if heard.contains("Hint") {
      expect heard.starts_with("Hint: push h4.\n{practice_ends}") and heard.ends_with(type_ready)
    } else {
      expect heard.starts_with(practice_ends) and heard.ends_with(type_ready + no_hints)
    }
  })
}
