// The markers that one durable subscription keeps, whichever connection has it.
import ./message { Message, max_attempts }
import ./protocol { AckMode, Refusal }
import ./shelf { Kept, Shelf }

const max_weight = 64 << 20

pub type Answer = ack | nack

// A marker that's to be written, and the number that acknowledges it.
pub data Given { number: Int, kept: Kept }

// Each connection numbers its deliveries from 1. A rejected marker gets its next number at once, so
// those above `last_given` are due to be written again.
pub type Backlog {
  waiting: Shelf = Shelf(),  // by place, for markers that this connection hasn't been given
  pending: Shelf = Shelf(),  // by number, for the rest
  last_place: Int = 0,
  last_number: Int = 0,
  last_given: Int = 0,
}

pub fn Backlog.new() -> Backlog { Backlog {} }

pub fn Backlog.weight(self) -> Int { @waiting.weight + @pending.weight }

// The number of markers that are yet to be written.
pub fn Backlog.due_count(self) -> Int { @waiting.size() + (@last_number - @last_given) }

// Returns false if the marker would pass the limit.
pub fn Backlog.add(edit self, message: Message) -> Bool {
  if message.weight() > max_weight - @weight() { return false }
  @last_place += 1
  @waiting.put(@last_place, Kept { place: @last_place, message })
  true
}

// Returns the next marker to write: one that was rejected, or else the oldest that's waiting.
pub fn Backlog.give(edit self) -> Given? {
  number = @last_given + 1
  var kept = @pending.remove(number) else try @waiting.remove(try @waiting.lowest())
  kept.deliveries += 1
  @pending.put(number, kept)
  @last_given = number
  @last_number = max(@last_number, number)
  Given { number, kept }
}

// Acknowledges or rejects the markers that `number` covers. Returns how many are to come again.
pub fn Backlog.settle(edit self, number: Int, mode: AckMode, answer: Answer) -> Int fails Refusal {
  if not 1 <= number <= @last_given { fail Refusal.unknown_ack }
  newest = @last_number
  if mode is :client {
    while @pending.lowest() is some(oldest) and oldest <= number { @settle_one(oldest, answer) }
  } else {
    @settle_one(number, answer)
  }

  @last_number - newest
}

fn Backlog.settle_one(edit self, number: Int, answer: Answer) {
  kept = @pending.remove(number) else return
  if answer is :nack and kept.rejections < max_attempts - 1 {
    @last_number += 1
    @pending.put(@last_number, Kept { ..kept, rejections: kept.rejections + 1 })
  }
}

// Makes every marker wait again, for a new connection.
pub fn Backlog.rewind(edit self) {
  while @pending.lowest() is some(number) and @pending.remove(number) is some(kept) {
    @waiting.put(kept.place, kept)
  }

  @last_number = 0
  @last_given = 0
}
