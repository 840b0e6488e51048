import ./durables { Terms }
import ./hub { Hub, due_count, has_latest, join, publish }
import ./message { Message }

with Hub = hub.new()

test "the heaviest are ousted first, and nobody who holds less than 64 KiB" {
  members: List<Member> = [join(), join(), join()]
  members[0].set_taken_weight((64 << 10) - 1)
  for at in 1..=2 { members[at].set_taken_weight(64 << 10) }
  members[2].subscribe(1, "/a")
  publish("/a", Message("m", Map(), ""))

  for at in reverse 1..3 {
    expect remove_heaviest()
    expect members.find_where(member => not member.is_staying()) == at
    expect members[at].waiting_count() fails :holds_the_most
    members[at].finish(0)
  }

  expect not give_way_until(members[0], () => false)
}

test "an ousted client's durable subscriptions are then ranked one by one" {
  (logger, display) = (join(), join())
  names = ["a", "b", "c"]
  for key, size in [100_000, 70_000, 60_000] {
    _ = logger.subscribe_durably(key, Terms {
      name: names[key],
      destination: names[key],
      mode: :client,
    })

    publish(names[key], Message("m", Map(), List.filled(size, u8(0))))
  }

  display.set_taken_weight(80_000)
  for (staying, kept) in [(true, "abc"), (true, "bc"), (false, "bc"), (false, "c")] {
    expect remove_heaviest() and not logger.is_staying()
    logger.finish(0)
    expect display.is_staying() == staying
    expect names.filter(name => due_count(name) == 1).join("") == kept
    if not staying { display.finish(0) }
  }

  expect not remove_heaviest()
}

test "a client that's ousted amid its UNSUBSCRIBE is told why, and drops nothing" {
  logger = join()
  _ = logger.subscribe_durably(1, Terms { name: "log", destination: "/a", mode: :client })
  publish("/a", Message("m", Map(), List.filled(70_000, u8(0))))
  expect remove_heaviest()
  expect logger.drop_durable(1, "log") fails :holds_the_most
  expect due_count("log") == 1
}

test "latest markers are forgotten before anyone is ousted, and only for room" {
  (roaster, display) = (join(), join())
  display.set_taken_weight(1 << 20)
  for name in ["/a", "/b"] {
    publish(name, Message("m", Map(), List.filled(70_000, u8(0))))
  }

  expect give_way_until(roaster, () => not has_latest("/a"))
  expect display.is_staying() and has_latest("/b")
}
