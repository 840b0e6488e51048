import ./message { Message, mebibyte_message }

test "an inbox holds 32 MiB, and once it overflows it gives out nothing more" {
  message = mebibyte_message()
  var inbox = Inbox()
  for key in 0..32 { inbox.add(Delivery { key, message }) }
  for key in 0..2 {
    expect inbox.take_oldest(2).map(delivery => delivery.key) == [key]
  }

  for key in 32..34 { inbox.add(Delivery { key, message }) }
  expect inbox.count() == 32

  for key in 34..36 {
    inbox.add(Delivery { key, message: Message("n", Map(), "") })
    expect inbox.has_news() and inbox.waiting.size == 0
    expect inbox.take_oldest(1) fails :too_far_behind
  }
}
