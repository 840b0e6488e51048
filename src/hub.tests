pub fn has_latest(destination: Str) -> Bool { Latest.get(destination) is not none }

test "nothing is kept for clients that have left" with Hub = new() {
  var members: List<Member> = [join(), join()]
  for member in members {
    for key in 1..=2 { member.subscribe(key, "/roaster/1") }
  }

  // Dropping the member makes it leave a second time.
  leave(members[0].client)
  _ = members.remove(0)
  publish("/roaster/1", Message("m", Map(), "charge"))
  publish("/roaster/2", Message("n", Map(), "charge"))
  expect members[0].waiting_count() == 2

  members.clear()
  expect shared_state.read(Hub, state => state.clients.is_empty() and state.routes.is_empty())
}

test "when a client with four subscriptions leaves, only the logger's is left" with Hub = new() {
  var members: List<Member> = [join(), join()]
  for key in 1..=4 { members[0].subscribe(key, "/roaster/1") }
  members[1].subscribe(1, "/roaster/1")

  _ = members.remove(0)
  expect shared_state.read(Hub, state => state.routes.at("/roaster/1").subscribers())
    == [Subscriber { client: members[0].client, key: 1 }]
}

type Seat = a | b | c  // With only three clients and two destinations, drawn steps often meet.
type Topic = x | y

type Step =
  | subscribe(Seat, Topic)
  | unsubscribe(u8)
  | publish(Topic)
  | read(Seat, u8)
  | rejoin(Seat)

data Listed { seat: Seat, key: Int, topic: Topic }

// This covers what the proofs leave to shared_state: that a route lists each of its subscriptions
// once, and that committing a change alters nothing.
test "the hub agrees with plain lists" (steps: List<Step>) with Hub = new() {
  var members = Seat.all.map(_ => join()), listed = List<Listed>()
  var owed = Seat.all.map(_ => List<Delivery>())
  for time, step in steps {
    match step {
      :subscribe(seat, topic) => {
        members[Int(seat)].subscribe(time, topic.name)
        listed.push(Listed { seat, key: time, topic })
      }
      :unsubscribe(choice) => if not listed.is_empty() {
        ended = listed.remove(Int(choice) % listed.size)
        members[Int(ended.seat)].unsubscribe(ended.key)
      }
      :publish(topic) => {
        message = Message("{time}", Map(), "")
        publish(topic.name, message)
        for each in listed {
          if each.topic == topic {
            owed[Int(each.seat)].push(Delivery { key: each.key, message })
          }
        }
      }
      :read(seat, choice) => {
        limit = Int(choice) % 4
        edit expected = owed[Int(seat)]
        expect members[Int(seat)].take_waiting(limit) == expected.first_items(limit)
        expected.remove_range(0, min(limit, expected.size))
      }
      :rejoin(seat) => {
        members[Int(seat)] = join()
        listed.retain(each => each.seat != seat)
        owed[Int(seat)].clear()
      }
    }

    for at, member in members { expect member.has_news() == not owed[at].is_empty() }
  }

  for at, member in members {
    var rest = List<Delivery>()
    while member.has_news() { rest.append(member.take_waiting(member.waiting_count())) }
    expect rest == owed[at]
  }

  members.clear()
  expect shared_state.read(Hub, state => state.clients.is_empty() and state.routes.is_empty())
}
