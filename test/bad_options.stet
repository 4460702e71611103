// Runs the built server without an address that it can listen on.
import exec
import ./support/built_server

fn expect_refused(options: [Text]) {
  run = exec.run(built_server.command(options), timeout: 30s)
  if run.status is not :exited(2) { panic("the server didn't exit with 2") }
  if not run.unchecked_output.is_empty() { panic("the server wrote on standard output") }
  if not run.error.contains("--listen") { panic("the server didn't name --listen") }
}

fn main() {
  expect_refused([])
  expect_refused(["--listen", "nonsense"])
}
