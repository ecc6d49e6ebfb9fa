import ./history { EventData }
import ./samples { Few, pause }

test "the two passes agree with comparing each pair, even of events that no desk would make" (
  lines: List<(Bool, Few, Few, List<Few>)>,
) {
  events = lines.map(((is_reply, desk, number, seen)) => Frozen.of(EventData {
    ticket: "T",
    action: if is_reply { :reply } else { pause },
    at: 0,
    rank: 0,
    desk,
    number,
    seen: seen.map(count => Size(count)),
  }))

  for position, is_opposed in which_are_opposed(events) {
    expect is_opposed == (find_opponent(events, position) is not none)
  }
}
