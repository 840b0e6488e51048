// Chooses the messages to write next, from the inbox and from durable subscriptions' backlogs.
part of talk

// Durable subscriptions' markers are written in rounds of about this weight, with the client's
// frames handled in between.
const round_weight = 1 << 20
const whole_backlog = Int.max_value()

fn Session.deliver_or_refuse(edit self, edit connection: Connection, backlog_weight: Int) {
  {
    @deliver_waiting(edit connection)
    @deliver_backlogs(edit connection, backlog_weight)
  } catch Refusal(refusal) {
    @refuse(edit connection, Refused { refusal })
  }
}

// Delivers the messages that are waiting now, and none that arrive meanwhile, so that a busy
// destination can't keep the client's own frames from being handled.
fn Session.deliver_waiting(edit self, edit connection: Connection) {
  var left = @member.waiting_count()
  if @holdings.has_due() { @deliver_due(edit connection) }
  while left > 0 {
    batch = @member.take_waiting(left)
    left -= batch.size
    @deliver_batch(edit connection, batch)
  }
}

fn Session.deliver_batch(edit self, edit connection: Connection, take batch: List<Delivery>) {
  for delivery in take batch { @holdings.add_due(delivery) }
  @deliver_due(edit connection)
}

// It fails if the client is ousted meanwhile, since some of them may then have been dropped.
fn Session.deliver_due(edit self, edit connection: Connection) {
  while @holdings.take_due() is some(delivery) {
    @check_limits(edit connection, delivery)
    @deliver(edit connection, delivery)
    @give_ack_receipts(edit connection)
  }

  @member.check_staying()
}

// Before a client is ended for what it hasn't acknowledged, the ACKs that have arrived are heard.
fn Session.check_limits(edit self, edit connection: Connection, delivery: Delivery) {
  if not @holdings.subscriptions.needs_ack(delivery) { return }
  if @holdings.subscriptions.has_room_for(delivery)
      and room.may_leave_pending(@holdings.subscriptions.pending_count() + 1) {
    return
  }

  @hear_arrived(edit connection)
  if not @holdings.subscriptions.has_room_for(delivery) { fail Refusal.too_many_unacknowledged }
  room.check_pending_share(@holdings.subscriptions.pending_count() + 1)
}

fn Session.deliver(edit self, edit connection: Connection, delivery: Delivery) {
  // One whole MESSAGE, head and then body, follows all that came before it.
  claim if succeeds {
    any Subscriptions.track(_, _) returned ack {
      envelope = Envelope { key: delivery.key, ack, is_redelivery: delivery.rejections > 0 }
      @output.stream()
        == (old @output).stream()
          + envelope.frame_start((old @holdings).subscriptions.id_of(delivery.key))
          + delivery.message.frame_end.value
    }
  }

  // It stops partway through one only if the connection is aborted, which no ERROR follows.
  claim succeeds or fails :aborted or @output.stream() == (old @output).stream()

  ack = @holdings.subscriptions.track(delivery)
  envelope = Envelope { key: delivery.key, ack, is_redelivery: delivery.rejections > 0 }
  @put_message(edit connection, envelope, delivery.message)
}

// The durable subscriptions that have markers due share `weight` equally.
fn Session.deliver_backlogs(edit self, edit connection: Connection, weight: Int) {
  due = @holdings.durable_names
    .map((key, name) => (key, hub.due_count(name)))
    .filter(((_, count)) => count > 0)
  for (key, count) in due {
    @deliver_kept(edit connection, key, count, weight / due.size)
  }
}

// Delivers a durable subscription's next `count` markers, but stops once they count for `weight`.
fn Session.deliver_kept(edit self, edit connection: Connection, key: Int, count: Int, weight: Int) {
  var left = weight
  for _ in 0..count {
    given = @member.take_kept(key, @holdings.durable_names[key]) else panic("that many are due")
    ack = AckId { key, number: given.number }
    envelope = Envelope { key, ack, is_redelivery: given.kept.deliveries > 1 }
    @put_message(edit connection, envelope, given.kept.message)
    @give_ack_receipts(edit connection)
    left -= given.kept.message.weight()
    if left <= 0 { return }
  }
}

fn Session.redeliver(edit self, edit connection: Connection, key: Int) {
  name = @holdings.durable_names.get(key) else return @deliver_due(edit connection)
  @deliver_kept(edit connection, key, hub.rejected_count(name), whole_backlog)
}
