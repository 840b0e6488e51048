// Reads ahead of a connection's turn, so that an ACK or a NACK counts as soon as it has arrived,
// even while a write waits. Other frames, and all receipts, keep their order.
part of talk

// The input that's buffered while a write waits. A client may well send more before it reads again,
// and if the broker didn't read either, each would wait for the other.
const max_read_ahead = 8 << 20

// This much may be buffered even if memory is short, or no write is waiting. Any ACK's head fits.
const min_read_ahead = frame.max_head_size + 1

// Hears the input that has arrived, until `limit` bytes of it are buffered. It never waits for
// more.
fn Session.listen(edit self, edit connection: Connection, limit: Int = max_read_ahead) {
  @hear_buffered(edit connection)

  // A client that never stops sending mustn't keep this going.
  var total = 0
  while total < max_read_ahead and @allowance(limit) is some(wanted) {
    :ok(size) = Net.read_some(connection.socket, edit @ahead.unscanned, wanted) else {
      @has_input_ended = true
      break
    }

    if size == 0 { break }
    total += size
    @input_at = Clock.monotonic()
    @hear_unscanned()

    // The ACKs for one write belong to its turn, or busy roasters would outpace a prompt logger.
    @report_weight()
    if total > write_size and not tasks.yield_now() { break }
  }

  @ahead.unscanned.shrink_to_fit()
}

// Returns how much to read next, or none if no more may be buffered.
fn Session.allowance(self, limit: Int) -> Int? {
  buffered = @ahead.size()
  if @has_input_ended or buffered >= limit { return none }
  if buffered < min_read_ahead { return min_read_ahead - buffered }
  if room.make_for_read_ahead() { min(limit - buffered, write_size) } else { none }
}

// Takes over the input that the listener has read, which comes after all that's in `ahead`.
fn Session.hear_buffered(edit self, edit connection: Connection) {
  if connection.buffered_size() == 0 { return }
  @ahead.unscanned.extend(connection.buffered())
  connection.skip(connection.buffered_size())
  @hear_unscanned()
}

fn Session.hear_unscanned(edit self) {
  var input = replace(edit @ahead.unscanned, []), at = 0
  while not @ahead.is_closed {
    at += frame.padding_size(input[at..])
    next = protocol.read_frame(input[at..]) catch refused { return @ahead.close(refused) }
    decoded = next else {
      input.remove_range(0, at)
      @ahead.unscanned = input
      return
    }

    @hear(decoded.frame, input[at..at + decoded.size]) catch Refusal(refusal) {
      return @ahead.close(protocol.refused_frame(decoded.frame, refusal))
    }

    at += decoded.size
  }
}

// Settles an ACK or a NACK now, and queues whatever has to wait for its turn. One for a durable
// subscription that has just been lost does nothing, and the connection is about to be told so.
fn Session.hear(edit self, received: Frame, bytes: [u8]) {
  receipt = received.headers.get("receipt")
  match protocol.parse_request(received) {
    :ack(id) => {
      @holdings.settle(@member, id, :ack) catch :taken_over { return }
      return @ahead.queue_receipt(receipt else return)
    }
    :nack(id) => {
      // In its turn it settles nothing more, and its receipt follows the redeliveries.
      if not @holdings.is_leaving(id.key) {
        @holdings.settle(@member, id, :nack) catch :taken_over { return }
      }

      if receipt is none { return }
    }
    :unsubscribe(id) => if @holdings.subscriptions.key_of(id) is some(key) {
      @holdings.begin_leaving(key)
    }
    :connect | :disconnect => @ahead.close()
    :send(_) | :subscribe(_, _, _, _, _) => {}
  }

  @ahead.queue_request(bytes)
}

// Gives the ACKs that are next in line their receipts, so that they don't fill the input that's
// buffered while many messages are written. A receipt mustn't overtake that of the frame in hand.
fn Session.answer_acks(edit self, edit connection: Connection) {
  var left = @ahead.queued_size
  while left > 0 and @size_in_hand == 0 and @ahead.take_receipt() is some(receipt) {
    left -= receipt.size
    @output.add_reply(receipt)
    @flush_if_full(edit connection)
  }
}

// A durable subscription outlasts its connection, and so do the ACKs that reached the broker.
fn Session.hear_last_answers(edit self, edit connection: Connection) {
  if not @holdings.durable_names.is_empty() and not @ahead.is_closed { @listen(edit connection) }
}
