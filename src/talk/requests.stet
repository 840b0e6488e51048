// Carries out each of a client's frames, in the order that they came.
part of talk

fn Session.handle_frame(edit self, edit connection: Connection, take decoded: Decoded) {
  @carry_out(edit connection, decoded.frame) catch Refusal(refusal) {
    @refuse_frame(edit connection, protocol.refused_frame(decoded.frame, refusal))
  }

  @input.finish_frame()
}

fn Session.carry_out(edit self, edit connection: Connection, received: Frame) {
  request = protocol.parse_request(received)
  if @phase is :awaiting_connect {
    if request is not :connect { fail Refusal.not_connected }
    @phase = :connected
    return @output.add_reply(protocol.connected_frame())
  }

  match request {
    :connect => fail Refusal.already_connected
    :send(destination) => @publish(edit connection, destination, received)
    :subscribe(id, destination, mode, durable, wants_latest) => {
      if wants_latest { @end_turn_if_spent(edit connection) }
      key = @holdings.subscriptions.add(id, mode)
      @report_weight()
      if durable is some(name) {
        return @subscribe_durably(key, Terms { name, destination, mode }, wants_latest, received)
      }

      room.make_for_subscription(@member, destination, wants_latest)
      @turn.spend(@member.subscribe(key, destination, wants_latest))
    }
    :unsubscribe(id) => @unsubscribe(edit connection, id)
    :ack(id) => @holdings.settle(@member, id, :ack)
    :nack(id) => {
      @holdings.settle(@member, id, :nack)

      // With no receipt to wait for, it's done. The ACKs for its redeliveries can then get their
      // receipts as those are written, where otherwise they could fill the input.
      if not received.headers.has("receipt") { @input.finish_frame() }
      @redeliver(edit connection, id.key)
    }
    :disconnect => {
      @input.close()
      @deliver_waiting(edit connection)
      @deliver_backlogs(edit connection, whole_backlog)
      @phase = :closing
    }
  }

  if received.headers.get("receipt") is some(id) { @output.add_reply(protocol.receipt_frame(id)) }
}

fn Session.publish(edit self, edit connection: Connection, destination: Str, received: Frame) {
  @end_turn_if_spent(edit connection)
  @report_weight()
  if not listener.is_draining() {
    room.make_for_marker(@member, destination, received.body.size)
  }

  // A subscriber may already have been sent away, and a receipt would say that it has this marker.
  if listener.is_draining() { fail EndReason.draining }

  id = uuid.v4(Random.bytes(16))
  message = Message("{id}", received.headers, received.body)
  copies = hub.publish(destination, message)
  @turn.spend(message.weight() * copies)
}

fn Session.end_turn_if_spent(edit self, edit connection: Connection) {
  if @turn.is_spent() {
    // A client may be sending to itself or asking for many latest markers, and they mustn't pile up
    // until its input is done.
    @deliver_batch(edit connection, @member.take_waiting(@member.waiting_count()))
    @report_weight()
    @turn.wait_for_next()
    @member.check_staying()
  }
}

fn Session.subscribe_durably(
  edit self,
  key: Int,
  terms: Terms,
  wants_latest: Bool,
  received: Frame,
) {
  protocol.check_durable(terms.name, terms.mode, received.headers.has("receipt"))

  if @member.would_resume(terms) { @member.oust_holder(terms.name) }

  // Resuming needs no room, and making some could drop the backlog that the logger has come for.
  if not @member.would_resume(terms) {
    room.make_for_subscription(@member, terms.destination, wants_latest)
  }

  is_resumed = @member.subscribe_durably(key, terms, wants_latest)
  @holdings.name_durable(key, terms.name)
  @output.add_reply(protocol.durable_receipt_frame(received.headers["receipt"], is_resumed))
}

// The order matters: the inbox must have nothing left for a subscription when it's removed.
fn Session.unsubscribe(edit self, edit connection: Connection, id: Str) {
  key = @holdings.subscriptions.key_of(id) else fail Refusal.unknown_subscription
  @holdings.begin_leaving(key)
  if copy @holdings.durable_names.get(key) is some(name) {
    @deliver_waiting(edit connection)
    @deliver_kept(edit connection, key, hub.due_count(name), whole_backlog)
    @member.drop_durable(key, name)
  } else {
    @member.unsubscribe(key)
    @deliver_waiting(edit connection)
  }

  @holdings.remove(key)
}
