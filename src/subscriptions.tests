import ./message { Message, mebibyte_message }

type Name = a | b | c  // With only three, random steps often use the same subscription.
type Step = subscribe(Name, AckMode) | unsubscribe(Name) | deliver(Name) | acknowledge(u8)

// The model keeps every message that needed an acknowledgment, in the order of delivery.
data Sent { ack: AckId, name: Name, mode: AckMode, delivery: Delivery, is_pending: Bool = true }

test "acknowledgments agree with a plain list of what was sent" (steps: List<Step>) {
  var real = Subscriptions(key_base: 70), modes = Map<Name, AckMode>(), sent = List<Sent>()
  opening: List<Step> = [:subscribe(:a, :client), :subscribe(:b, :client_individual)]
  for time, step in opening + steps {
    match step {
      :subscribe(name, mode) if modes.has(name) => {
        expect real.add(name.name, mode) fails :duplicate_subscription
      }
      :subscribe(name, mode) => {
        _ = real.add(name.name, mode)
        modes[name] = mode
      }
      :unsubscribe(name) => {
        modes.swap_remove(name)
        if real.key_of(name.name) is some(key) { real.remove(key) }
        for edit each in sent { each.is_pending = each.is_pending and each.name != name }
      }
      :deliver(name) => {
        mode = modes.get(name) else continue
        key = real.key_of(name.name) else panic("the subscription was lost")
        for part in 0..3 {
          delivery = Delivery { key, message: Message("{time}.{part}", Map(), "") }
          tracked = real.track(delivery)
          expect (tracked is none) == (mode is :auto)
          if tracked is some(ack) { sent.push(Sent { ack, name, mode, delivery }) }
        }
      }
      :acknowledge(choice) => {
        if sent.is_empty() { continue }
        at = Int(choice) % sent.size
        target = copy sent[at]
        var expected = List<Delivery>()
        for index in 0..=at {
          is_covered = index == at or (target.mode is :client and sent[index].name == target.name)
          if is_covered and sent[index].is_pending {
            expected.push(sent[index].delivery)
            sent[index].is_pending = false
          }
        }

        expect real.settle(target.ack) == expected
      }
    }

    pending = sent.filter(each => each.is_pending)
    expect real.pending == Map.of(pending, each => (each.ack, each.delivery))
    expect real.pending_weight == pending.sum(each => each.delivery.message.weight())
  }
}

test "64 MiB may be pending, and an acknowledgment makes room" {
  message = mebibyte_message()
  var real = Subscriptions(key_base: 70)
  key = real.add("s", :client)
  for _ in 0..64 { _ = real.track(Delivery { key, message }) }
  small = Delivery { key, message: Message("n", Map(), "") }
  expect real.track(small) fails :too_many_unacknowledged

  expect real.settle(AckId { key, number: 1 }).size == 1
  expect real.track(small) == AckId { key, number: 65 }
}
