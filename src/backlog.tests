import ./message { mebibyte_message }

fn backlog_of(count: Int) -> Backlog {
  var backlog = Backlog()
  for id in 0..count { expect backlog.add(Message("{id}", Map(), "")) }
  backlog
}

// Gives all that's due, and returns their places.
fn Backlog.give_all(edit self) -> List<Int> {
  count = @due_count()
  var places = List<Int>()
  while @give() is some(given) { places.push(given.kept.place) }
  expect places.size == count
  places
}

test "a rewind brings back what wasn't acknowledged, in the order that it was sent" {
  mode = each(AckMode.client, AckMode.client_individual)
  var backlog = backlog_of(3)
  expect backlog.give_all() == [1, 2, 3]
  expect backlog.add(Message("late", Map(), ""))
  expect backlog.settle(1, mode, :nack) and backlog.rejected_count() == 1
  expect backlog.settle(4, mode, :ack) fails :unknown_ack
  expect backlog.give_all() == [1, 4]
  expect backlog.settle(3, mode, :ack) and backlog.rejected_count() == 0
  expect not backlog.settle(3, mode, :ack)

  backlog.rewind()
  expect backlog.settle(1, mode, :ack) fails :unknown_ack
  left: List<Int> = if mode is :client { [1, 4] } else { [1, 2, 4] }
  expect backlog.give_all() == left
}

test "the third rejection drops a marker, however many rewinds came between" {
  var backlog = backlog_of(1)
  for again in [1, 1, 0] {
    for _ in 0..5 {
      backlog.rewind()
      expect backlog.give_all() == [1]
    }

    expect backlog.settle(1, :client, :nack) and backlog.rejected_count() == again
  }

  backlog.rewind()
  expect backlog.give() is none and backlog.weight() == 0
}

test "a backlog holds 64 MiB, given or not, and an acknowledgment makes room" {
  message = mebibyte_message()
  var backlog = Backlog()
  for _ in 0..64 { expect backlog.add(message) }
  for _ in 0..10 { _ = backlog.give() }
  expect not backlog.add(Message("n", Map(), ""))

  _ = backlog.settle(1, :client, :ack)
  expect backlog.add(message) and backlog.weight() == 64 << 20
}
