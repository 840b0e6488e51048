// Reads ahead of the frame that's being handled, so that an ACK or a NACK counts as soon as it has
// arrived, even while a write waits. Other frames, and all receipts, keep their order.
part of talk

// Hears the input that has arrived, until `limit` bytes are buffered. It never waits for more.
fn Session.hear_arrived(edit self, edit connection: Connection, limit: Int = max_read_ahead) {
  @hear_buffered(edit connection)

  // A client that never stops sending mustn't keep this going.
  var total = 0
  while total < max_read_ahead and @input.allowance(limit) is some(wanted) {
    size = @input.read_some(connection.socket, wanted)
    if size == 0 { break }
    total += size
    @hear_unscanned()

    // The ACKs for one write belong to its turn, or busy roasters would outpace a prompt logger.
    @report_weight()
    if total > write_size and not tasks.yield_now() { break }
  }

  @input.free_spare_room()
}

fn Session.hear_buffered(edit self, edit connection: Connection) {
  if connection.buffered_size() == 0 { return }
  @input.adopt_buffered(edit connection)
  @hear_unscanned()
}

fn Session.hear_unscanned(edit self) {
  @input.scan(request => hear(edit @holdings, @member, request))
}

// Settles an ACK or a NACK now. Returns false if that's for a durable subscription which has just
// been lost. It then gets no receipt, and the connection is about to be told why.
fn hear(edit holdings: Holdings, member: Member, request: Request) -> Bool fails Refusal {
  match request {
    :ack(id) => holdings.settle(member, id, :ack) catch :taken_over { return false }
    :nack(id) => if not holdings.is_leaving(id.key) {
      holdings.settle(member, id, :nack) catch :taken_over { return false }
    }
    :unsubscribe(id) => if holdings.subscriptions.key_of(id) is some(key) {
      holdings.begin_leaving(key)
    }
    :connect | :disconnect | :send(_) | :subscribe(_, _, _, _, _) => {}
  }

  true
}

// Gives the ACKs that are next in line their receipts, so that they don't fill the input that's
// buffered while many messages are written. It leaves those that arrive meanwhile.
fn Session.give_ack_receipts(edit self, edit connection: Connection) {
  var left = @input.queued_size()
  while left > 0 and @input.take_receipt() is some(receipt) {
    left -= receipt.size
    @output.add_reply(receipt)
    @flush_if_full(edit connection)
  }
}

// A durable subscription outlasts its connection, and so do the ACKs that reached the broker.
fn Session.hear_last_answers(edit self, edit connection: Connection) {
  if not @holdings.durable_names.is_empty() and not @input.is_closed {
    @hear_arrived(edit connection)
  }
}
