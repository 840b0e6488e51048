// Markers that are kept for a durable subscription, each under a number, and what they count for.
must only panic explicitly

import sorted { SortedMap }
import ./message { Message }

// A subscription's markers have places from 1, in the order that they were sent. `deliveries`
// counts the times that the broker has begun to write one, after a NACK or to a new connection.
pub data Kept { place: Int, message: Message, deliveries: Int = 0, rejections: Int = 0 }

// A SortedMap grows and shrinks a block at a time. A Map would double, and the subscriptions to one
// destination would all do that for the same marker, with no chance to make room.
pub type Shelf { items: SortedMap<Int, Kept> = SortedMap(), pub readonly weight: Int = 0 }
  claim @items.is_valid()
  claim @weight == @items.entries().sum(entry => entry.value.message.weight()) and @weight >= 0

pub spec fn Shelf.at(self, number: Int) -> Kept? {
  if Int.min_value() <= number <= Int.max_value() { @items.value_of(number) } else { none }
}

pub fn Shelf.new() -> Shelf {
  claim result.weight == 0 and every number: Int { result.at(number) is none }

  Shelf {}
}

pub fn Shelf.size(self) -> Size {
  claim result > 0 or every number: Int { @at(number) is none }

  @items.size
}

pub fn Shelf.has(self, number: Int) -> Bool {
  claim result == (@at(number) is not none)

  @items.has(number)
}

pub fn Shelf.lowest(self) -> Int? {
  claim if result is some(lowest) { @at(lowest) is not none }
  claim every other: Int {
    @at(other) is none or (result is some(lowest) and lowest <= other)
  }

  @items.first()?.key
}

pub fn Shelf.put(edit self, number: Int, take kept: Kept) {
  proved require @at(number) is none, @weight + kept.message.weight() <= Int.max_value()
  claim every other: Int {
    @at(other) == if other == number { old kept } else { (old self).at(other) }
  }

  claim @weight == old @weight + (old kept).message.weight()

  @weight += kept.message.weight()
  _ = @items.put(number, kept)
}

pub fn Shelf.remove(edit self, number: Int) -> Kept? {
  claim result == (old self).at(number)
  claim every other: Int {
    @at(other) == if other == number { none } else { (old self).at(other) }
  }

  claim @weight == old @weight - (result?.message.weight() else 0)

  kept = try @items.remove(number)
  @weight -= kept.message.weight()
  kept
}
