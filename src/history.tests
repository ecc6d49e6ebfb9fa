import random
import ./samples { Few }

fn reply(at: Minute, rank: Size, desk: Desk, seen: Version = []) -> Event {
  Frozen.of(EventData { ticket: "T", action: :reply, at, rank, desk, number: 0, seen })
}

test "an event saw the ones that its version counts" {
  event = reply(0, 0, 0, seen: [0, 2])
  expect event.saw(Frozen.of(EventData { ..reply(0, 0, 1).value, number: 1 }))
  expect not event.saw(Frozen.of(EventData { ..reply(0, 0, 1).value, number: 2 }))
  expect not event.saw(event)
}

test "events are ordered by time, rank and desk, however they arrive" (
  keys: List<(Few, Few, Few)>,
  seed: Int,
) {
  expected = Set.of(keys).keys().sorted().map(((at, rank, desk)) => reply(at, rank, desk))
  var arrivals = copy expected, rng = random.new(seed), history = History()
  rng.shuffle(edit arrivals)
  for event in arrivals { history.add(event) }
  expect history.events == expected
}

test "there's no place for an event that ties with another, or comes before one that it saw" {
  var history = History()
  history.add(reply(5, 1, 0))
  expect history.has_place_for(reply(4, 1, 1))
  expect history.has_place_for(reply(5, 2, 1, seen: [1]))
  expect not history.has_place_for(reply(4, 2, 1, seen: [1]))
  expect not history.has_place_for(reply(5, 1, 0))
}
