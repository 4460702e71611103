// What `rules` and `help` say.
import server/scenarios
import ./clients { connect, send }
import /src/main { with_server }

with scenarios

test "a newcomer can read the rules, and everything in the help is a command" {
  with_server(() => {
    connect(["ann"])
    expect send("ann", "rules\n").ends_with("land scores 1, silt 1, a farm 2 and a lake 3.\n")
    for line in send("ann", "help\n").lines() {
      reply = send("ann", "{line[..12].replace("CELL", "g5")}\n")
      expect reply != "" and not reply.contains("isn't a command")
    }
  })
}

test "the rules give the time for a push" {
  with_server(() => {
    connect(["ann"])
    rules = send("ann", "rules\n")
    expect rules.contains("10 minutes for each push") and rules.contains("24 hours")
    expect rules.contains("Practice has no time limit.")
  })
}

test "after the time limits, the rules warn that a machine has to stay awake" {
  with_server(() => {
    connect(["ann"])
    stay = "Stay connected: if your machine sleeps or goes offline, you lose in minutes."
    expect send("ann", "rules\n").contains("Practice has no time limit.\n{stay}\n")
  })
}
