// Gathers what's to be sent to a printer, so that many small frames cost one write.
import server/listener { Connection }

pub const full_size = 64 << 10

// `max_unread` is how much the printer may send during a write without holding it up.
pub unique type Outbox { pub readonly held: List<u8> = [], max_unread: Size }

pub fn Outbox.new(max_unread: Size) -> Outbox {
  claim result.held.is_empty()

  Outbox { max_unread }
}

pub fn Outbox.is_full(self) -> Bool { @held.size >= full_size }

pub fn Outbox.add(edit self, bytes: [u8]) {
  claim @held == old @held + bytes

  @held.extend(bytes)
}

pub fn Outbox.flush(edit self, edit connection: Connection) {
  // All that it holds is written, just once.
  claim before Connection.send_while_reading(_, written, _) { written == old @held }
  claim Connection.send_while_reading.calls.size == if (old @held).is_empty() { 0 } else { 1 }
  claim if succeeds { @held.is_empty() }

  if @held.is_empty() { return }
  connection.send_while_reading(@held, @max_unread)
  @held.clear()
}
