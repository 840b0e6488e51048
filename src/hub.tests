test "nothing is kept for clients that have left" with Hub = new() {
  var members: List<Member> = [join(), join()]
  for member in members {
    for key in 1..=2 { member.subscribe(key, "/roaster/1") }
  }

  // Dropping the member makes it leave a second time.
  leave(members[0].client)
  _ = members.remove(0)
  publish("/roaster/1", Message("m", Map(), "charge"))
  publish("/roaster/2", Message("n", Map(), "charge"))
  expect members[0].waiting_count() == 2

  members.clear()
  expect shared_state.read(Hub, state => state.clients.is_empty() and state.routes.is_empty())
}

test "when a client with four subscriptions leaves, only the logger's is left" with Hub = new() {
  var members: List<Member> = [join(), join()]
  for key in 1..=4 { members[0].subscribe(key, "/roaster/1") }
  members[1].subscribe(1, "/roaster/1")

  _ = members.remove(0)
  expect shared_state.read(Hub, state => state.routes.at("/roaster/1").subscribers())
    == [Subscriber { client: members[0].client, key: 1 }]
}

test "the heaviest are ousted first, and nobody who holds less than 64 KiB" with Hub = new() {
  members: List<Member> = [join(), join(), join()]
  members[0].set_taken_weight((64 << 10) - 1)
  for at in 1..=2 { members[at].set_taken_weight(64 << 10) }
  members[2].subscribe(1, "/a")
  publish("/a", Message("m", Map(), ""))

  for at in reverse 1..3 {
    expect oust_heaviest()
    expect members.find_where(member => not member.is_staying()) == at
    expect members[at].waiting_count() fails :holds_the_most
    members[at].finish(0)
  }

  expect not members[0].make_room(() => false)
}

test "an ousted client's durable subscriptions are then ranked one by one" with Hub = new() {
  (logger, display) = (join(), join())
  names = ["a", "b", "c"]
  for key, size in [100_000, 70_000, 60_000] {
    _ = logger.subscribe_durably(key, Terms {
      name: names[key],
      destination: names[key],
      mode: :client,
    })

    publish(names[key], Message("m", Map(), List.filled(size, u8(0))))
  }

  display.set_taken_weight(80_000)
  for (staying, kept) in [(true, "abc"), (true, "bc"), (false, "bc"), (false, "c")] {
    expect oust_heaviest() and not logger.is_staying()
    logger.finish(0)
    expect display.is_staying() == staying
    expect names.filter(name => due_count(name) == 1).join("") == kept
    if not staying { display.finish(0) }
  }

  expect not oust_heaviest()
}

test "a client that's ousted amid its UNSUBSCRIBE is told why, and drops nothing" with Hub = new() {
  logger = join()
  _ = logger.subscribe_durably(1, Terms { name: "log", destination: "/a", mode: :client })
  publish("/a", Message("m", Map(), List.filled(70_000, u8(0))))
  expect oust_heaviest()
  expect logger.drop_durable(1, "log") fails :holds_the_most
  expect due_count("log") == 1
}

test "latest markers are forgotten before anyone is ousted, and only for room" with Hub = new() {
  (roaster, display) = (join(), join())
  display.set_taken_weight(1 << 20)
  for name in ["/a", "/b"] {
    publish(name, Message("m", Map(), List.filled(70_000, u8(0))))
  }

  expect roaster.make_room(() => Latest.get("/a") is none)
  expect display.is_staying() and Latest.get("/b") is not none
}

type Seat = a | b | c  // With only three clients and two destinations, drawn steps often meet.
type Topic = x | y

type Step =
  | subscribe(Seat, Topic)
  | unsubscribe(u8)
  | publish(Topic)
  | read(Seat, u8)
  | rejoin(Seat)

data Listed { seat: Seat, key: Int, topic: Topic }

// This covers what the proofs leave to shared_state: that a route lists each of its subscriptions
// once, and that committing a change alters nothing.
test "the hub agrees with plain lists" (steps: List<Step>) with Hub = new() {
  var members = Seat.all.map(_ => join()), listed = List<Listed>()
  var owed = Seat.all.map(_ => List<Delivery>())
  for time, step in steps {
    match step {
      :subscribe(seat, topic) => {
        members[Int(seat)].subscribe(time, topic.name)
        listed.push(Listed { seat, key: time, topic })
      }
      :unsubscribe(choice) => if not listed.is_empty() {
        ended = listed.remove(Int(choice) % listed.size)
        members[Int(ended.seat)].unsubscribe(ended.key)
      }
      :publish(topic) => {
        message = Message("{time}", Map(), "")
        publish(topic.name, message)
        for each in listed {
          if each.topic == topic {
            owed[Int(each.seat)].push(Delivery { key: each.key, message })
          }
        }
      }
      :read(seat, choice) => {
        limit = Int(choice) % 4
        edit expected = owed[Int(seat)]
        expect members[Int(seat)].take_waiting(limit) == expected.first_items(limit)
        expected.remove_range(0, min(limit, expected.size))
      }
      :rejoin(seat) => {
        members[Int(seat)] = join()
        listed.retain(each => each.seat != seat)
        owed[Int(seat)].clear()
      }
    }

    for at, member in members { expect member.has_news() == not owed[at].is_empty() }
  }

  for at, member in members {
    var rest = List<Delivery>()
    while member.has_news() { rest.append(member.take_waiting(member.waiting_count())) }
    expect rest == owed[at]
  }

  members.clear()
  expect shared_state.read(Hub, state => state.clients.is_empty() and state.routes.is_empty())
}
