import ./message { Message }

test "an inbox holds 32 MiB, and once it overflows it gives out nothing more" {
  // The headers and the NUL are 38 bytes, and each message counts for 256 more.
  message = Message("m", Map(), List.filled((1 << 20) - 38 - 256, u8(0)))
  expect message.weight() == 1 << 20

  var inbox = Inbox()
  for key in 0..32 { inbox.add(Delivery { key, message }) }
  for key in 0..2 {
    expect inbox.take_oldest(2).map(delivery => delivery.key) == [key]
  }

  for key in 32..34 { inbox.add(Delivery { key, message }) }
  expect inbox.count() == 32

  for key in 34..36 {
    inbox.add(Delivery { key, message: Message("n", Map(), "") })
    expect inbox.has_news() and inbox.waiting.size == 0
    expect inbox.take_oldest(1) fails :too_far_behind
  }
}
