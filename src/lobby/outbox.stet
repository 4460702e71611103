// What each client has yet to be sent. Only its own task sends that, so nobody waits for a slow
// one.
part of lobby

const any_output_added = tasks.Notify.new()

pub fn output_added(id: ClientId) -> tasks.Notify { any_output_added.derive(Int(id)) }

pub fn Lobby.has_output(self, id: ClientId) -> Bool { not @clients.at(id).outbox.is_empty() }

pub fn Lobby.take_output(edit self, id: ClientId) -> Text {
  claim result == (old @clients).get(id)?.outbox
  claim @has_changed_only(:news, old self)

  replace(edit @clients.at_to_edit(id).outbox, "")
}

pub fn Lobby.tell(edit self, edit tx: Tx, id: ClientId, message: Str) {
  claim @has_changed_only(:news, old self)

  @clients.at_to_edit(id).outbox.add("{message}\n")
  tx.wake_all(output_added(id))
}
