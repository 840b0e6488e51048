// Markers that are kept for a durable subscription, each under a number, and what they count for.
import sorted { SortedMap }
import ./message { Message }

// A subscription's markers have places from 1, in the order that they were sent.
pub data Kept { place: Int, message: Message, deliveries: Int = 0, rejections: Int = 0 }

// A SortedMap grows and shrinks a block at a time. A Map would double, and the subscriptions to one
// destination would all do that for the same marker, with no chance to make room.
pub type Shelf { items: SortedMap<Int, Kept> = SortedMap(), pub readonly weight: Int = 0 }

pub fn Shelf.new() -> Shelf { Shelf {} }

pub fn Shelf.size(self) -> Size { @items.size }

pub fn Shelf.lowest(self) -> Int? { @items.first()?.key }

pub fn Shelf.put(edit self, number: Int, take kept: Kept) {
  @weight += kept.message.weight()
  _ = @items.put(number, kept)
}

pub fn Shelf.remove(edit self, number: Int) -> Kept? {
  kept = try @items.remove(number)
  @weight -= kept.message.weight()
  kept
}
