// A queue for shared state whose memory grows and shrinks a block at a time. A Queue doubles, and
// the inboxes of one destination's displays would all do that for the same marker, with no chance
// to make room.
import shared_state { Queue, Visitor }

const block_size = 64

// Its items are those in `oldest`, then those in the blocks, and then those in `newest`.
pub type LongQueue<T: Copy + Owned + Equal> {
  oldest: Run<T> = Run {},
  blocks: Run<Frozen<List<T>>> = Run {},
  newest: Run<T> = Run {},
  pub readonly size: Int = 0,
}
  claim @size == @items().size
  claim every block in @blocks.items { block.value.size > 0 }

pub spec fn LongQueue.items(self) -> [T] {
  @oldest.items + @blocks.items.flat_map(block => block.value) + @newest.items
}

pub fn LongQueue.new<T: Copy + Owned + Equal>() -> LongQueue<T> {
  claim result.items() == []

  LongQueue {}
}

pub fn LongQueue.visit(edit self, edit visitor: Visitor) {
  @oldest.queue.visit(edit visitor)
  @blocks.queue.visit(edit visitor)
  @newest.queue.visit(edit visitor)
}

pub fn LongQueue.push(edit self, take item: T) {
  claim @items() == (old self).items() + [old item]

  @size += 1
  @newest.push(item)
  if @newest.queue.size() < block_size { return }

  // Popping them would add an edit for each to the change.
  @blocks.push(Frozen.of(@newest.list()))
  @newest = Run {}
}

pub fn LongQueue.pop(edit self) -> T {
  proved require @size > 0
  claim [result] + @items() == (old self).items()

  @size -= 1
  if not @oldest.queue.is_empty() { return @oldest.pop() }
  if @blocks.queue.is_empty() { return @newest.pop() }

  block = @blocks.pop()
  if @blocks.queue.is_empty() { @blocks = Run {} }
  @oldest = Run.of(block.value)
  @oldest.pop()
}

// A Queue has no claims of its own, so this keeps its items for proofs.
type Run<T: Copy + Owned + Equal> {
  queue: Queue<T> = Queue(),
  items: ProofOnly<List<T>> = proof_only([]),
}
  claim holds(@queue, @items)

// Whether the queue has just these items, and nothing at any other index.
spec fn holds<T: Copy + Owned + Equal>(queue: Queue<T>, items: [T]) -> Bool {
  queue.size() == items.size and every at: Int { agrees_at(queue, items, at) }
}

spec fn agrees_at<T: Copy + Owned + Equal>(queue: Queue<T>, items: [T], at: Int) -> Bool {
  opaque
  not Int.min_value() <= at <= Int.max_value() or queue.get(at) == items.get(at)
}

fn Run.of<T: Copy + Owned + Equal>(items: [T]) -> Run<T> {
  claim result.items == items

  var run = Run<T> {}
  for item in items { run.push(item) }

  run
}

fn Run.list(self) -> List<T> {
  claim result == @items

  var items = List<T>()
  items.reserve_exact(@queue.size())
  for at in 0..@queue.size() {
    invariant items == @items[..at]

    items.push(@queue.get(at) else panic("it has that many"))
  }

  items
}

fn Run.push(edit self, take item: T) {
  claim @items == old @items + [old item]

  prove agrees_at(@queue, @items, @items.size)
  @items = proof_only(@items + [item])
  @queue.push_back(item)
}

fn Run.pop(edit self) -> T {
  proved require @items.size > 0
  claim [result] + @items == old @items

  // Each item moves down one place. Places wrap around, so the highest gets what the lowest had.
  prove agrees_at(@queue, @items, Int.min_value())
  first = @queue.pop_front() else panic("that many are waiting")
  prove @queue.get(Int.max_value()) is none  // The lowest place had nothing.
  prove every at: Int { agrees_at(@queue, @items[1..], at) } by {
    prove agrees_at(old @queue, @items, at + 1)
  }

  @items = proof_only(@items[1..])
  first
}
