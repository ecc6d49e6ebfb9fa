// Generated histories and their timelines, for the tests of several modules.
import ./calendar { Minute }
import ./desk { Desk }
import ./history { Event, History }
import ./samples { Line, SampleAction, SampleDesk, events_of, high, led_by, part_time }
import ./timeline { Timeline, merge }

pub fn timeline_of(events: [Event], now: Minute, lead: Desk? = none) -> Timeline? {
  var history = History()
  for event in reverse events { history.add(event) }
  merge(led_by(lead), part_time(now), history, now)
}

pub type Gap = Int where 0 <= it <= 6
pub type Happening = act(SampleDesk, SampleAction, Gap) | tell(from: SampleDesk, to: SampleDesk)

// Desks take any action here, even one that their own view of the ticket wouldn't allow.
pub fn play(happenings: [Happening]) -> List<Event> {
  var lines: List<Line> = [(0, :open(high), [0, 0, 0])], times: List<Minute> = [0], now = 0
  var versions = List<[Size; 3]>.filled(3, [1, 0, 0])
  for happening in happenings {
    match happening {
      :tell(from, to) => for desk in 0..3 {
        versions[to][desk] = max(versions[to][desk], versions[from][desk])
      }
      :act(desk, drawn, gap) => {
        now += gap
        lines.push((desk, drawn.action, versions[desk]))
        times.push(now)
        versions[desk][desk] += 1
      }
    }
  }

  events_of(lines, times)
}
