import shared_state { SharedState }

shared port Numbers = SharedState<LongQueue<Int>>

fn visit_numbers(edit numbers: LongQueue<Int>, edit visitor: Visitor) {
  numbers.visit(edit visitor)
}

type Bursts = List<(u8, u8)> where it.size <= 10  // how many to push, and then to pop

// This covers what the proofs leave to shared_state: that committing a change alters nothing.
test "what's pushed comes out in order, across blocks and changes" (bursts: Bursts)
    with Numbers = shared_state.new(LongQueue<Int>(), visit_numbers) {
  var pushed = 0, popped = 0
  for (pushes, pops) in bursts {
    for _ in 0..Int(pushes) {
      shared_state.change(Numbers, (numbers, _) => numbers.push(pushed))
      pushed += 1
    }

    count = min(Int(pops), pushed - popped)
    taken = shared_state.change(Numbers, (numbers, _) => {
      var items = List<Int>()
      while items.size < count and numbers.size > 0 { items.push(numbers.pop()) }
      items
    })

    expect taken == List.filled_by(count, at => popped + at)
    popped += count
    expect shared_state.read(Numbers, numbers => numbers.size) == pushed - popped
  }
}
