import ./sample_zones { ClockChange }

const header = """
  desks a b c
  zone Europe/London
  hours mon-fri 09:00-17:00
  priority normal 480
  state active running
  state waiting paused
  move pause from active to waiting
  2027-01-11 09:00 a open #1 normal

  """

const whole = header + """
  # Every kind of line.
  2027-01-11 09:00 b pause #1
  2027-01-11 09:05 c reply #1
  2027-01-11 09:05 c priority #1 normal
  2027-01-11 09:10 b disconnect
  2027-01-11 09:10 b reconnect c  # but not a
  2027-01-11 09:20 a crash
  2027-01-12 09:00 a restart
  2027-01-12 09:01 end
  """

fn mistake_in(lines: Str) -> Text {
  _ = parse(header + lines) catch e { return "{e.line}: {e.message}" }
  "none"
}

test "a script is read" {
  scenario = parse(whole)
  start = scenario.script[0].at
  expect scenario.office.show(start) == "Mon 2027-01-11 09:00" and scenario.end == start + 1441
  expect scenario.script.map(cue => (cue.at - start, cue.desk))
    == [(0, 0), (0, 1), (5, 2), (5, 2), (10, 1), (10, 1), (20, 0), (1440, 0)]
  expect scenario.script[..4].map(cue => if cue.command is :act("#1", action) {
    "{action}"
  } else {
    ""
  }) == ["open normal", "pause", "reply", "priority normal"]

  expect scenario.script[4..].map(cue => cue.command)
    == [:disconnect([0, 2]), :reconnect([2]), :crash, :restart]
}

test "a mistake is reported with its line" {
  expect mistake_in("") == "9: expected a last line such as '2027-01-15 17:00 end'"
  expect mistake_in("2027-01-11 09:00 end") == "9: the end has to be later than the line before it"
  expect mistake_in("2027-01-11 09:01 end\n\nloss 1%") == "11: nothing can follow the end"
  expect mistake_in("loss 1%") == "9: declarations have to come before the script"
  expect mistake_in("2027-01-11 08:59 a crash") == "9: this is earlier than the line before it"
  expect mistake_in("2027-03-28 01:30 a crash") == "9: the clocks skip that time"
  expect mistake_in("2027-01-11 9:30 a crash")
    == "9: expected a time such as 09:30, but found '9:30'"
  expect mistake_in("2027-01-11 09:30 d crash") == "9: expected a declared desk, but found 'd'"
  expect mistake_in("2027-01-11 09:30 a crash b") == "9: didn't expect 'b'"
  expect mistake_in("2027-01-11 09:30 a close #1") == "9: 'close' isn't a declared move"
  expect mistake_in("2027-01-11 09:30 b open #1 normal") == "9: '#1' is opened twice"
  expect mistake_in("2027-01-11 09:30 b open #2 top").starts_with("9: expected a declared priority")
  expect mistake_in("2027-01-11 09:30 b reply #2").starts_with("9: expected a ticket that")
  expect mistake_in("2027-01-11 09:30 b answer #2").starts_with("9: expected a ticket that")
  expect mistake_in("2027-01-11 09:30 b disconnect b").starts_with("9: expected another declared")
}

const bad_network: Str = embed "../examples/bad-network.txt"  // It has every kind of declaration.

// Adds the ending to each line in turn, apart from those that are blank or have a real comment.
fn expect_every_line_refuses(ending: Str) {
  lines = each(whole[..], bad_network).lines()
  for index, line in lines {
    if line.is_blank() or line.contains("# ") { continue }
    text = lines[..index + 1].join("\n") + " {ending}\n" + lines[index + 1..].join("\n")
    expect parse(text) fails ParseError { line: index + 1, .. }
  }
}

test "no kind of line takes a comment with no space after its # for more of its own words" {
  expect_every_line_refuses(each("#note", "#two words"))
}

test "no kind of line takes a comment in another style for more of its own words" {
  mark = each(`!"$%&'()*+,-./:;<=>?@[\]^_{|}~`.char_list() + ['`'])
  expect_every_line_refuses(each("{mark} note", "{mark}{mark}note", "\u{200b}# note", "x# note"))
}

// These are all of Unicode's category Zs, apart from the plain space.
const spaces = "\u{a0}\u{1680}\u{2000}\u{2001}\u{2002}\u{2003}\u{2004}\u{2005}\u{2006}\u{2007}"
  + "\u{2008}\u{2009}\u{200a}\u{202f}\u{205f}\u{3000}"

test "every space separator reads as a plain space, on every kind of line" {
  text = each(whole[..], bad_network)
  space = each(spaces.char_list())
  for line in text.lines() {
    expect Words(" {line} # a note".replace(" ", "{space}")) == Words(line)
  }
}

test "damaged input is read or refused, and never panics" (position: u16, new_byte: u8?) {
  var input = copy whole.bytes
  index = Int(position) % input.size
  if new_byte is some(byte) { input[index] = byte } else { input.truncate(index) }
  _ = parse(input.utf8_lossy()) catch _ {}
}

// The minute that a script's only line names, or none if that's a mistake.
fn minute_named(place: Str, date_and_time: Str) -> Minute? {
  text = "desks a\nzone {place}\nhours mon 09:00-17:00\npriority p 1\nstate s running\n"
  parse("{text}{date_and_time} end").end catch _ { none }
}

type Nearby = Int where -150 <= it <= 150

test "a time with an offset names its minute if the zone is then at that offset, and else none" (
  distance: Nearby,
) {
  // No offset fits a zone that's at odd seconds, as this file's last test shows.
  change = each(ClockChange.all.filter(other => other != :odd_seconds))
  moment = change.moment() + Duration.from_seconds(distance * 60)
  actual = change.zone().offset_at(moment).seconds
  seconds = actual + 60 * each(0, -1, 30, -30, 60, -60)
  written = zone.Offset { seconds, name: "" }.format("%F %H:%M%:z", moment)
  expected: Minute? = if seconds == actual { moment.seconds() / 60 } else { none }
  expect minute_named(change.place, written) == expected
}

test "a bare time is the first, and an offset has just one form" {
  first = minute_named("Europe/London", "2027-10-31 01:30") else panic("the clocks show it")
  expect minute_named("Europe/London", "2027-10-31 01:30+01:00") == first
  expect minute_named("Europe/London", "2027-10-31 01:30{each("+", "-")}00:00") == first + 60
  for ending in [
    "Z",
    "+",
    "+00",
    "+0000",
    "+0:00",
    "+00:60",
    "+00:00:00",
    "+-00:00",
    "+00:00+00:00",
    " +00:00",
    ":00+00:00",
    "00:00",
    "GMT",
    "\u{2212}00:00",
  ] {
    expect minute_named("Europe/London", "2027-10-31 01:30{ending}") is none
  }
}

test "no offset names a time that the clocks skip, or stands for one that has seconds" {
  expect minute_named("Europe/London", "2027-03-28 01:30+0{each(0, 1)}:00") is none
  expect minute_named("Africa/Monrovia", "1971-01-01 12:00-00:4{each(4, 5)}") is none
}
