// What each client has yet to be sent. Only its own task sends that, so a slow one holds up nobody.
//
// Three things keep an outbox small. It's emptied before each of its client's commands. In a game,
// the opponent can add only a few messages before it's that client's turn. And news that another
// client can repeat without end, such as a request for a rematch, goes through `tell_again`.
part of lobby

// How much unsent news a client may have before repeated messages are merged.
const max_backlog = 64 << 10

const any_output_added = tasks.Notify.new()

pub fn output_added(id: ClientId) -> tasks.Notify { any_output_added.derive(Int(id)) }

pub fn Lobby.has_output(self, id: ClientId) -> Bool { not @clients.at(id).outbox.is_empty() }

pub fn Lobby.take_output(edit self, id: ClientId) -> Text {
  claim result == (old @clients).get(id)?.outbox
  claim @has_changed_only(:news, old self)

  replace(edit @clients.at_to_edit(id).outbox, "")
}

pub fn Lobby.tell(edit self, edit tx: Tx, id: ClientId, message: Str) {
  claim @has_changed_only(:news, old self)

  @clients.at_to_edit(id).outbox.add("{message}\n")
  tx.wake_all(output_added(id))
}

// Tells the client something that it may have been told before, and then had retracted. If it's far
// behind and has yet to be sent either, the retraction is dropped, and the last message stands.
fn Lobby.tell_again(edit self, edit tx: Tx, id: ClientId, message: Str, retraction: Str) {
  claim @has_changed_only(:news, old self)

  edit outbox = @clients.at_to_edit(id).outbox
  if outbox.size > max_backlog and outbox.ends_with("{message}\n{retraction}\n") {
    outbox.truncate(outbox.size - "{retraction}\n".size)
  } else {
    @tell(edit tx, id, message)
  }
}
