import tzdata
import ./sample_zones { ClockChange }

const london = tzdata.load("Europe/London") else panic("London has a zone")

fn Office.at(self, date: Str, hour: Int, minute: Int = 0) -> Minute {
  @minute_at(local(date, hour, minute)) else panic("the clocks show this time")
}

fn local(date: Str, hour: Int, minute: Int) -> zone.LocalTime {
  zone.LocalTime {
    date: time.Date.parse(date) else panic("a valid date"),
    time: time.TimeOfDay.of(hour, minute, 0) else panic("a valid time"),
  }
}

fn Office.minutes(self, from: Minute, to: Minute) -> Int {
  @calendar(from, to).working_minutes(from, to)
}

fn every_day(opens: MinuteOfDay, closes: MinuteOfDay) -> List<Hours> {
  Weekday.all.map(day => Hours { day, opens, closes })
}

test "nights, weekends and holidays aren't worked" {
  var office = Office { hours: every_day(9 * 60, 17 * 60).filter(hours => Int(hours.day) < 5) }
  friday = office.at("2027-01-08", 16, 30)
  tuesday = office.at("2027-01-12", 9, 15)
  expect office.minutes(friday, tuesday) == 30 + 480 + 15

  office.holidays.add(time.Date { year: 2027, month: 1, day: 11 })
  expect office.minutes(friday, tuesday) == 30 + 15
}

test "a day on which the clocks change has 23 or 25 hours" {
  office = Office { zone: london, hours: every_day(0, minutes_per_day) }
  expect office.minutes(office.at("2027-03-28", 0), office.at("2027-03-29", 0)) == 23 * 60
  expect office.minutes(office.at("2027-10-31", 0), office.at("2027-11-01", 0)) == 25 * 60
}

test "a skipped time has no minute, and a repeated one is shown with its zone" {
  office = Office { zone: london }
  expect office.minute_at(local("2027-03-28", 1, 30)) is none
  expect office.show(office.at("2027-10-31", 0, 30)) == "Sun 2027-10-31 00:30"
  expect office.show(office.at("2027-10-31", 1, 30)) == "Sun 2027-10-31 01:30 BST"
  expect office.show(office.at("2027-10-31", 1, 30) + 60) == "Sun 2027-10-31 01:30 GMT"
}

test "a repeated time is shown with its offset, if its zone kept its name" {
  office = Office { zone: tzdata.load("Europe/Moscow") else panic("a known zone") }
  expect office.show(office.at("2014-10-26", 1, 50)) == "Sun 2014-10-26 01:50 +04:00"
  expect office.show(office.at("2014-10-26", 1, 50) + 30) == "Sun 2014-10-26 01:20 +03:00"
}

test "no two minutes are shown alike, wherever the clocks have gone back" {
  for place in tzdata.names() {
    office = Office { zone: tzdata.load(place) else panic("a known zone") }
    var since = moment_of(office.at("1800-01-01", 0))
    while office.zone.next_change(since) is some(change) and time.date(change).year < 2040 {
      since = change
      first = first_minute_from(change)
      setback = office.offset_at(first - 1) - office.offset_at(first)
      if setback <= 0 { continue }
      for minute in [first, first + setback / 2, first + setback - 1] {
        expect "{place} {office.show(minute)}" != "{place} {office.show(minute - setback)}"
      }
    }
  }
}

test "a minute is worked if the office's clocks show a time within its hours" (
  change: ClockChange,
  hours: List<Hours>,
  starts_with_holiday: Bool,
) {
  var office = Office { zone: change.zone(), hours }
  if starts_with_holiday { office.holidays.add(local(change.date, 0, 0).date) }
  from = office.at(change.date, 12)
  calendar = office.calendar(from, from + 2000)
  for minute in from..from + 2000 {
    wall = office.zone.to_local(Moment.from_seconds(minute * 60))
    of_day = wall.time.hour * 60 + wall.time.minute
    is_open = not office.holidays.has(wall.date) and hours.any(open => {
      Int(open.day) + 1 == wall.date.weekday() and open.opens <= of_day < open.closes
    })

    expect calendar.working_minutes(minute, minute + 1) == Int(is_open)
  }
}
