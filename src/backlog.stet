// The markers that one durable subscription keeps, whichever connection has it.
//
// subscriptions.stet has the same modes of acknowledgment for ordinary subscriptions. The two are
// apart because a marker here outlasts its connection. So it has to stay here even while it's due
// again, with its place and its rejections, and each new connection numbers the markers afresh.
must only panic explicitly

import ./message { Message, max_rejections }
import ./protocol { AckMode, Answer, Refusal }
import ./shelf { Kept, Shelf }

// The claims spell this limit out as README.md gives it, so that a slip here can't pass.
const max_weight = 64 << 20

// A marker that's to be written, and the number that acknowledges it.
pub data Given { number: Int, kept: Kept }

// Each connection numbers its deliveries from 1. A rejected marker gets its next number at once, so
// those above `last_given` are due to be written again.
pub type Backlog {
  waiting: Shelf = Shelf(),  // by place, for markers that this connection hasn't been given
  pending: Shelf = Shelf(),  // by number, for the rest
  last_place: Int = 0,
  last_number: Int = 0,
  last_given: Int = 0,
  numbers: ProofOnly<SpecMap<Int, Int>> = proof_only(SpecMap<Int, Int>()),  // the pending, by place
}
  claim 0 <= @last_given <= @last_number and 0 <= @last_place
  claim @waiting.weight + @pending.weight <= 64 << 20

  // Each marker is kept just once.
  claim every place: Int {
    if @waiting.at(place) is some(kept) {
      kept.place == place and place <= @last_place and not @numbers.has(kept.place)
    }
  }
  claim every number: Int {
    if @pending.at(number) is some(kept) {
      1 <= number <= @last_number
        and kept.place <= @last_place
        and @numbers.get(kept.place) == number
    }
  }
  claim every place: Int {
    if @numbers.get(place) is some(number) { @pending.at(number)?.place == place }
  }

  // A rejected marker stays until it has been written again.
  claim every number in @last_given + 1..@last_number + 1 { @pending.at(number) is not none }

// The marker that has this place, unless it has been settled for good.
pub spec fn Backlog.kept(self, place: Int) -> Kept? {
  if not Int.min_value() <= place <= Int.max_value() { return none }
  if @numbers.get(place) is some(number) { @pending.at(number) } else { @waiting.at(place) }
}

// Whether this is the `earlier` backlog with one more marker, placed after all the others.
pub spec fn Backlog.has_added(self, earlier: Backlog, message: Message) -> Bool {
  @last_place == earlier.last_place + 1 and every place: Int {
    if place <= earlier.last_place {
      @kept(place) == earlier.kept(place)
    } else {
      earlier.kept(place) is none
        and @kept(place)
          == if place == @last_place { Kept { place: @last_place, message } } else { none }
    }
  }
}

// Whether an answer to `number` is meant for the marker at `place`, in the words of SPEC.md.
spec fn Backlog.covers(self, number: Int, mode: AckMode, place: Int) -> Bool {
  if not Int.min_value() <= place <= Int.max_value() { return false }
  @numbers.get(place) is some(own) and (own == number or (mode is :client and own < number))
}

// An ACK or a third NACK removes a marker, and any other NACK is just counted.
spec fn is_answered(was: Kept?, answer: Answer, now: Kept?) -> Bool {
  before = was else return false
  if answer is :ack or before.rejections >= 2 { return now is none }
  now == Kept { ..before, rejections: before.rejections + 1 }
}

// Whether this is the `earlier` backlog with just the markers that `number` covers answered.
pub spec fn Backlog.has_settled(
  self,
  earlier: Backlog,
  number: Int,
  mode: AckMode,
  answer: Answer,
) -> Bool {
  @last_place == earlier.last_place and every place: Int {
    if earlier.covers(number, mode, place) {
      is_answered(earlier.kept(place), answer, @kept(place))
    } else {
      @kept(place) == earlier.kept(place)
    }
  }
}

// Whether this has just the `earlier` backlog's markers, all waiting to be given.
pub spec fn Backlog.is_rewound(self, earlier: Backlog) -> Bool {
  @last_number == 0 and @last_place == earlier.last_place and every place: Int {
    @kept(place) == earlier.kept(place) and @waiting.at(place) == earlier.kept(place)
  }
}

spec fn Backlog.has_given_all(self) -> Bool {
  @last_given == @last_number and every place: Int { @waiting.at(place) is none }
}

// Whether this has the `earlier` backlog's markers, and only their deliveries may differ.
pub spec fn Backlog.keeps_all(self, earlier: Backlog) -> Bool {
  @last_place == earlier.last_place and every place: Int {
    @kept(place)?.message == earlier.kept(place)?.message
      and @kept(place)?.rejections == earlier.kept(place)?.rejections
  }
}

// Whether this has just the `first` marker, if there is one, with no deliveries or rejections.
pub spec fn Backlog.has_only(self, first: Message?) -> Bool {
  every place: Int {
    @kept(place)
      == if place == 1 and first is some(message) { Kept { place: 1, message } } else { none }
  }
}

pub fn Backlog.new(first: Message? = none) -> Backlog {
  claim result.has_only(first)

  var backlog = Backlog {}
  if first is some(message) and not backlog.add(message) { panic("a marker is far under 64 MiB") }
  backlog
}

pub fn Backlog.weight(self) -> Int { @waiting.weight + @pending.weight }

// The number of markers that are yet to be written.
pub fn Backlog.due_count(self) -> Int {
  claim result > 0 or @has_given_all()

  @waiting.size().checked_add(@rejected_count()) else panic("they're all in memory")
}

// The number of markers that are yet to be written again after a NACK.
pub fn Backlog.rejected_count(self) -> Int { @last_number - @last_given }

// Returns false if the marker would pass the limit.
pub fn Backlog.add(edit self, message: Message) -> Bool {
  claim result == ((old self).weight() + message.weight() <= 64 << 20)
  claim if result { @has_added(old self, message) } else { identical(self, old self) }
  claim identical(@pending, old @pending) and @last_given == old @last_given

  if message.weight() > max_weight - @weight() { return false }
  @last_place += 1
  @waiting.put(@last_place, Kept { place: @last_place, message })
  true
}

// Returns the next marker to write: one that was rejected, or else the oldest that's waiting.
pub fn Backlog.give(edit self) -> Given? {
  claim (result is none) == (old self).has_given_all()

  // The marker is one that's kept, and the number is new and names it.
  claim if result is some(given) {
    (old self).kept(given.kept.place) is some(was)
      and given.kept.message == was.message
      and given.kept.rejections == was.rejections
      and given.kept.deliveries == was.deliveries + 1
      and given.number == old @last_given + 1
      and given.number == @last_given
      and @numbers.get(given.kept.place) == given.number
  }

  // Unless it was rejected on this connection, it's the oldest that was waiting.
  claim if result is some(given) and old @last_given == old @last_number {
    (old @waiting).at(given.kept.place) is not none
      and every place: Int { @waiting.at(place) is none or place > given.kept.place }
  }

  // It loses nothing, earlier numbers name what they did, and the others go on waiting.
  claim @keeps_all(old self)
  claim every number in 1..old @last_given + 1 { @pending.at(number) == (old @pending).at(number) }
  claim every place: Int {
    result?.kept.place == place or @waiting.at(place) == (old @waiting).at(place)
  }

  var kept = if @last_given < @last_number {
    try @pending.remove(@last_given + 1)
  } else {
    try @waiting.remove(try @waiting.lowest())
  }

  kept.deliveries += 1
  @last_given += 1
  @last_number = max(@last_number, @last_given)
  @numbers = proof_only(@numbers.with_entry(kept.place, @last_given))
  @pending.put(@last_given, kept)
  Given { number: @last_given, kept }
}

// Acknowledges or rejects the markers that `number` covers. Returns whether there were any.
pub fn Backlog.settle(edit self, number: Int, mode: AckMode, answer: Answer) -> Bool fails Refusal {
  claim succeeds == (1 <= number <= old @last_given)
  claim if succeeds {
    @has_settled(old self, number, mode, answer)
  } else {
    identical(self, old self)
  }

  claim if succeeds {
    result == any place: Int { (old self).covers(number, mode, place) }
  }

  claim identical(@waiting, old @waiting) and @last_given == old @last_given

  if not 1 <= number <= @last_given { fail Refusal.unknown_ack }
  oldest_covered = if mode is :client { @pending.lowest() else number } else { number }
  has_any = oldest_covered <= number and @pending.has(oldest_covered)
  if mode is :client {
    while @pending.lowest() is some(oldest) and oldest <= number {
      invariant every place: Int {
        if (old self).covers(number, mode, place) and not @covers(number, mode, place) {
          is_answered((old self).kept(place), answer, @kept(place))
        } else {
          @kept(place) == (old self).kept(place)
            and @covers(number, mode, place) == (old self).covers(number, mode, place)
        }
      }

      @settle_one(oldest, answer)
    }
  } else {
    @settle_one(number, answer)
  }

  has_any
}

fn Backlog.settle_one(edit self, number: Int, answer: Answer) {
  proved require number <= @last_given
  claim @last_given == old @last_given and @last_place == old @last_place
  claim every place: Int {
    if (old @numbers).get(place) == number {
      is_answered((old self).kept(place), answer, @kept(place))
        and not @covers(@last_given, :client, place)
    } else {
      @kept(place) == (old self).kept(place) and @numbers.get(place) == (old @numbers).get(place)
    }
  }

  kept = @pending.remove(number) else return
  @numbers = proof_only(@numbers.without(kept.place))
  if answer is :nack and kept.rejections < max_rejections - 1 {
    @last_number += 1
    @numbers = proof_only(@numbers.with_entry(kept.place, @last_number))
    @pending.put(@last_number, Kept { ..kept, rejections: kept.rejections + 1 })
  }
}

// Makes every marker wait again, for a new connection.
pub fn Backlog.rewind(edit self) {
  claim @is_rewound(old self)

  while @pending.lowest() is some(number) and @pending.remove(number) is some(kept) {
    invariant every place: Int { @kept(place) == (old self).kept(place) }

    @numbers = proof_only(@numbers.without(kept.place))
    @waiting.put(kept.place, kept)
  }

  @last_number = 0
  @last_given = 0
}
