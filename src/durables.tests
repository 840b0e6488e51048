import ./message { mebibyte_message }

const x = Subscriber { client: 1, key: 10 }
const y = Subscriber { client: 2, key: 20 }

fn terms_for(name: Str) -> Terms { Terms { name, destination: "/a", mode: :client } }

test "a client that has lost a subscription can do nothing more to it" {
  var registry = Registry()
  expect registry.subscribe(x, terms_for("log")) == :fresh
  expect registry.publish("/a", Message("m", Map(), "")) == Reach { receivers: [x.client] }
  expect registry.give("log", x)?.number == 1

  expect registry.subscribe(y, terms_for("log")) == :resumed(x.client)
  expect registry.give("log", x) fails :taken_over
  expect registry.give("log", y)?.number == 1
  expect registry.settle("log", x, 1, :ack) fails :taken_over
  expect registry.unsubscribe("log", x) fails :taken_over
  registry.send_away(x.client)
  expect registry.settle("log", y, 1, :nack) and registry.rejected_count("log") == 1
}

test "a marker drops just the subscriptions that it would take past 64 MiB" {
  message = mebibyte_message()
  var registry = Registry()
  _ = registry.subscribe(x, terms_for("away"))
  _ = registry.subscribe(y, terms_for("held"))
  _ = registry.publish("/a", message)
  _ = registry.subscribe(x, terms_for("later"))
  registry.send_away(x.client)
  for _ in 0..63 {
    expect registry.publish("/a", message) == Reach { receivers: [y.client] }
  }

  expect registry.publish("/b", message) == Reach {}

  expect registry.publish("/a", message) == Reach { overflowed: [y.client] }
  expect registry.by_name.keys() == ["later"] and registry.due_count("later") == 64
}
