// The last marker that was sent to each destination, unless it has been forgotten to make room.
//
// Like the durable subscriptions, these are edited in place, so a panic would end the whole broker,
// and an edit has to `take` its Message. See durables.stet.
must only panic explicitly

import sorted { SortedMap }
import ./message { Message }

// The claims spell this limit out as README.md gives it, so that a slip here can't pass.
const min_weight_to_forget = 64 << 10
const batch_weight = 64 << 10  // so that the room isn't measured again for each small marker

// Markers are forgotten by the GreedyDual-Size policy, lowest rank first. A marker's credit is that
// of the last one forgotten, plus this divided by its weight. So large ones go first, and yet stale
// small ones can't keep out new large ones for good.
const credit_scale = 1 << 24
type Rank = (Int, Int)  // a marker's credit, and then its serial number

data Ranked { rank: Rank, message: Message }

// These are SortedMaps because a Map would double when the broker is full, and never shrink.
pub type LatestMarkers {
  by_destination: SortedMap<Text, Ranked> = SortedMap(),
  by_rank: SortedMap<Rank, Text> = SortedMap(),
  weight: Int = 0,
  base_credit: Int = 0,
  last_serial: Int = 0,
}
  claim @by_destination.is_valid()
  claim @weight == @by_destination.entries().sum(entry => entry.value.message.weight())
    and @weight >= 0

spec fn LatestMarkers.at(self, destination: Text) -> Message? {
  @by_destination.value_of(destination)?.message
}

spec fn LatestMarkers.weight_at(self, destination: Text?) -> Int {
  if destination is some(name) and @at(name) is some(message) { message.weight() } else { 0 }
}

pub fn LatestMarkers.new() -> LatestMarkers {
  claim every name: Text { result.at(name) is none }

  LatestMarkers {}
}

pub fn LatestMarkers.get(self, destination: Str) -> Message? {
  claim result == @at(destination)

  @by_destination.get(destination)?.message
}

pub fn LatestMarkers.put(edit self, destination: Str, take message: Message) {
  claim every name: Text {
    @at(name) == if name == destination { old message } else { (old self).at(name) }
  }

  credit =
    @base_credit.checked_add(credit_scale / message.weight()) else panic("that takes 2^47 markers")
  @last_serial += 1
  rank = (credit, @last_serial)
  @weight = @weight.checked_add(message.weight()) else panic("they're all in memory")
  if @by_destination.put(destination, Ranked { rank, message }) is some(replaced) {
    @weight -= replaced.message.weight()
    _ = @by_rank.remove(replaced.rank)
  }

  _ = @by_rank.put(rank, destination)
}

// Forgets a batch of markers, but not the `spared` destination's. Returns false if the others count
// for too little.
pub fn LatestMarkers.forget_some(edit self, take spared: Text?) -> Bool {
  // A marker is kept or forgotten, so an earlier one never passes for the latest.
  claim every name: Text {
    @at(name) == (old self).at(name) or (@at(name) is none and old spared != name)
  }

  // Some are forgotten just if the others count for 64 KiB.
  claim result == (old @weight - (old self).weight_at(old spared) >= 64 << 10)
  claim if result { @weight < old @weight } else { identical(self, old self) }

  start = @weight
  spared_weight = spared.map(name => @get(name)?.weight() else 0) else 0
  while @weight - spared_weight >= min_weight_to_forget and start - @weight < batch_weight {
    next =
      copy @by_rank.iter().first_where(each => each.value != spared) else panic("all are ranked")
    forgotten = @by_destination.remove(next.value) else panic("only those that are kept are ranked")
    _ = @by_rank.remove(next.key)
    @weight -= forgotten.message.weight()
    @base_credit = max(@base_credit, next.key.0)
  }

  @weight < start
}
