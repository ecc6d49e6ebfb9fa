import ./samples { SampleAction, SampleDesk, high, led_by, low }
import ./states

type Ticket = first | second

// A number picks one of the messages in flight.
type Happening =
  | open(SampleDesk, Ticket)
  | act(SampleDesk, Ticket, SampleAction)
  | deliver(u8)
  | repeat(u8)
  | lose(u8)
  | poll(SampleDesk)
  | crash(SampleDesk)
  | settle
  | wait
  | turn_clock_back

// An action that a desk recorded, and the ticket's events that it held at that moment.
type Recorded { ticket: Text, action: Action, desk: Desk, held: List<Event> }

type Desks {
  nodes: List<Node> = List.filled_by(3, desk => Node(desk, 3, :keep)),
  in_flight: List<Envelope> = [],
  recorded: List<Recorded> = [],
  now: Minute = 0,
  lead: Desk? = none,
}

fn Desks.events(self, desk: Desk, ticket: Str) -> List<Event> {
  history = @nodes[desk].replica.histories.get(ticket) else return []
  history.events
}

fn Desks.act(edit self, desk: Desk, ticket: Str, action: Action) {
  held = @events(desk, ticket)
  sent = @nodes[desk].act(led_by(@lead), ticket, action, @now) catch _ { return }
  @in_flight += sent
  @recorded.push(Recorded { ticket, action, desk, held })
}

fn Desks.deliver(edit self, envelope: Envelope) {
  if @nodes[envelope.to].receive(envelope) is some(answer) { @in_flight.push(answer) }
}

fn Desks.crash(edit self, desk: Desk) {
  @nodes[desk] = Node.restore(@nodes[desk].replica, @nodes[desk].early_news)
}

fn Desks.pick(edit self, number: u8) -> Envelope? {
  if @in_flight.is_empty() { return none }
  @in_flight.remove(Int(number) % @in_flight.size)
}

// With no more faults, one round of polls spreads every event, and two more confirm it.
fn Desks.settle(edit self) {
  for _ in 0..3 {
    @in_flight += @nodes.flat_map(node => node.polls())
    while @pick(0) is some(envelope) { @deliver(envelope) }
  }

  expect @nodes.all(node => node.polls().is_empty() and node.early.is_empty())
}

fn play(happenings: [Happening], early_news: EarlyNews, lead: Desk? = none) -> Desks {
  var desks = Desks { lead }
  for edit node in desks.nodes { node.early_news = early_news }
  desks.act(0, "first", :open(high))
  desks.settle()
  desks.act(1, "second", :open(low))
  for happening in happenings {
    match happening {
      :open(desk, ticket) => desks.act(desk, ticket.name, :open(low))
      :act(desk, ticket, drawn) => desks.act(desk, ticket.name, drawn.action)
      :deliver(number) => if desks.pick(number) is some(envelope) { desks.deliver(envelope) }
      :repeat(number) => if desks.pick(number) is some(envelope) {
        desks.in_flight += [envelope, envelope]
      }
      :lose(number) => _ = desks.pick(number)
      :poll(desk) => desks.in_flight += desks.nodes[desk].polls()
      :crash(desk) => desks.crash(desk)
      :settle => desks.settle()
      :wait => desks.now += 1
      :turn_clock_back => desks.now -= 2
    }
  }

  desks.settle()
  desks
}

test "a desk catches up through a third one" {
  var desks = Desks {}
  desks.act(0, "T", :open(low))
  desks.deliver(desks.in_flight[0])
  desks.in_flight = desks.nodes[1].polls().filter(poll => poll.to == 2)
  while desks.pick(0) is some(envelope) { desks.deliver(envelope) }
  expect desks.events(2, "T").size == 1
}

test "kept events are stored once all that they saw has come, but a crash or a drop loses them" {
  (early_news, crashes, stored) =
    each((EarlyNews.keep, false, 3), (EarlyNews.keep, true, 1), (EarlyNews.drop, false, 1))
  var desks = Desks {}
  desks.nodes[2].early_news = early_news
  for desk in [0, 1, 0] {
    desks.act(desk, "T", :reply)
    desks.deliver(desks.in_flight.last_where(envelope => envelope.to != 2) else panic("it's sent"))
  }

  [first, second, third] = desks.in_flight.filter(envelope => envelope.to == 2) else panic("three")
  for envelope in [third, second, third] { desks.deliver(envelope) }
  expect desks.events(2, "T").is_empty()

  if crashes { desks.crash(2) }
  desks.deliver(first)
  expect desks.events(2, "T") == desks.events(0, "T")[..stored]
  expect desks.nodes[2].early.is_empty()
}

test "a late answer to a poll doesn't make a desk send its events again" {
  var desks = Desks {}
  desks.act(0, "T", :open(low))
  desks.settle()
  expect desks.nodes[0].receive(Envelope { from: 1, to: 0, message: :holds([0, 0, 0]) }) is none
  expect desks.nodes[0].polls().is_empty()
}

test "every desk ends up with each action once, and with what its desk had really seen" (
  happenings: List<Happening>,
) {
  desks = play(happenings, each(EarlyNews.all))
  for ticket in Ticket.all {
    events = desks.events(0, ticket.name)
    for desk in 1..3 { expect desks.events(desk, ticket.name) == events }
    for desk in 0..3 {
      made = events.filter(event => event.desk == desk)
      recorded = desks.recorded.filter(each => each.ticket == ticket.name and each.desk == desk)
      expect made.map(event => event.action) == recorded.map(each => each.action)
      for index, event in made {
        expect events.filter(other => event.saw(other)) == recorded[index].held
      }
    }
  }
}

test "an action follows all that it saw, and stands if nothing is concurrent with it" (
  happenings: List<Happening>,
) {
  desks = play(happenings, each(EarlyNews.all), lead: each(none, 0, 1, 2))
  for ticket in Ticket.all {
    events = desks.events(0, ticket.name)
    for position, ruling in states.rule_on(led_by(desks.lead), events) {
      event = events[position]
      expect not events[position..].any(later => event.saw(later))
      for seen in events.filter(other => event.saw(other)) { expect covers(event.seen, seen.seen) }
      is_uncontested = events[..position].all(earlier => event.saw(earlier))
        and events[position + 1..].all(later => later.saw(event))
      if is_uncontested { expect ruling.objection is none }
    }
  }
}
