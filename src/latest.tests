fn message_of(size: Size) -> Message { Message("m", Map(), List.filled(size, u8(0))) }

fn LatestMarkers.names(self) -> Text { @by_destination.keys().join("") }

test "large markers are forgotten first, then old ones, until under 64 KiB is left" {
  var markers = LatestMarkers()
  for (name, size) in [("a", 5), ("b", 40_000), ("c", 40_000), ("d", 90_000), ("b", 40_000)] {
    markers.put(name, message_of(size))
  }

  for left in ["abc", "ab"] { expect markers.forget_some(none) and markers.names() == left }
  expect not markers.forget_some(none)
}

test "a spared marker is kept, and costs the small ones nothing" {
  var markers = LatestMarkers()
  for (name, size) in [("a", 5), ("b", 70_000), ("c", 90_000)] {
    markers.put(name, message_of(size))
  }

  expect markers.forget_some("c") and not markers.forget_some("c")
  expect markers.names() == "ac"
}

test "stale small markers don't keep out a new, larger one for good" {
  var markers = LatestMarkers()
  for number in 0..2000 { markers.put("{number}", message_of(0)) }
  expect markers.forget_some(none)
  markers.put("new", message_of(5000))
  while markers.forget_some(none) {}
  expect markers.get("new") == message_of(5000)
}

type Topic = a | b | c | d
type Step = put(Topic, u8) | forget(Topic?)

test "every marker is ranked once, whatever is put and forgotten" (steps: List<Step>) {
  var markers = LatestMarkers()
  for step in steps {
    match step {
      :put(topic, size) => markers.put(topic.name, message_of(Int(size) * 300))
      :forget(spared) => { _ = markers.forget_some(spared?.name) }
    }

    expect markers.by_rank.size == markers.by_destination.size
    for (name, ranked) in markers.by_destination.pairs() {
      expect markers.by_rank.get(ranked.rank) == name
    }
  }
}
