// Office hours as people give them, in local time, and the calendar of working minutes that
// follows.
import time
import zone
import ./calendar { Calendar, Minute, no_gap_after_closing }

pub const minutes_per_day = 24 * 60

pub type Weekday = mon | tue | wed | thu | fri | sat | sun
pub type MinuteOfDay = Int where 0 <= it <= minutes_per_day
pub data Hours { day: Weekday, opens: MinuteOfDay, closes: MinuteOfDay } where opens < closes

pub data Office {
  zone: zone.Zone = zone.Zone.new_utc(),
  hours: List<Hours> = [],
  holidays: Set<time.Date> = Set(),
}

// Returns the minute at which the office's clocks show this time. If they show it twice it's the
// first, and if they skip it there's none.
pub fn Office.minute_at(self, local: zone.LocalTime) -> Minute? {
  match @zone.to_moment(local) {
    :unique(moment) | :ambiguous(moment, _) => first_minute_from(moment)
    :skipped(_, _) => none
  }
}

// Returns the minute at which the clocks show this time while they're `offset` minutes ahead of
// UTC.
pub fn Office.minute_at_offset(self, local: zone.LocalTime, offset: Int) -> Minute? {
  moments: List<Moment> = match @zone.to_moment(local) {
    :unique(moment) => [moment]
    :ambiguous(first, second) => [first, second]
    :skipped(_, _) => []
  }

  first_minute_from(
    try moments.first_where(moment => @zone.offset_at(moment).seconds == offset * 60)
  )
}

// Shows a minute in local time. Where the clocks show that time twice, it adds the zone's name, or
// its offset from UTC if the name is the same both times.
pub fn Office.show(self, minute: Minute) -> Text {
  // `Zone.format` would be wrong for a local time whose UTC date is outside the years 0 to 9999.
  offset = @zone.offset_at(moment_of(minute))
  wall = moment_of(minute) + Duration.from_seconds(offset.seconds)
  local = zone.LocalTime { date: time.date(wall), time: time.time_of_day(wall) }
  shown = zone.format("%a %F %H:%M", wall)
  :ambiguous(first, second) = @zone.to_moment(local) else return shown
  keeps_name = @zone.offset_at(first).name == @zone.offset_at(second).name
  "{shown} {offset.format(if keeps_name { "%:z" } else { "%Z" }, moment_of(minute))}"
}

// Lists the working minutes in `from..to`. A minute is one if the office's clocks then show a time
// within its hours, so a day on which the clocks change can have more of them or fewer.
pub fn Office.calendar(self, from: Minute, to: Minute) -> Calendar {
  claim every minute: Minute {
    result.is_working(minute) == (from <= minute < to and @is_open(minute + @offset_at(minute)))
  }

  week = @hours.sorted_by(hours => hours.opens)
  var calendar = Calendar(), start = from
  while start < to {
    invariant from <= start <= max(from, to)

    // The calendar is finished as far as `start`, and empty from there on.
    invariant every minute: Minute {
      calendar.is_working(minute)
        == (from <= minute < start and @is_open(minute + @offset_at(minute)))
    }

    end = @same_offset_until(start, to)
    @add_days(edit calendar, week, @offset_at(start), start, end)
    start = end
  }

  calendar
}

// How many minutes local time is ahead of UTC.
fn Office.offset_at(self, minute: Minute) -> Int {
  @zone.offset_at(moment_of(minute)).seconds.floor_div(60)
}

fn Office.same_offset_until(self, start: Minute, limit: Minute) -> Minute {
  require start < limit
  claim start <= result <= limit
  claim every minute: Minute {
    if start <= minute < result { @offset_at(minute) == @offset_at(start) }
  }

  change = @zone.next_change(moment_of(start)) else return limit
  min(first_minute_from(change), limit)
}

// Adds the shifts in `start..end`, throughout which local time is ahead of UTC by `offset`.
fn Office.add_days(
  self,
  edit calendar: Calendar,
  week: [Hours],
  offset: Int,
  start: Minute,
  end: Minute,
) {
  proved require start <= end and is_by_opening(week) and is_permutation(week, @hours)
  proved require every minute: Minute {
    if calendar.is_working(minute) { minute < start }
  }

  claim every minute: Minute {
    calendar.is_working(minute)
      == ((old calendar).is_working(minute)
        or (start <= minute < end and @is_open(minute + offset)))
  }

  for day in day_of(start + offset)..day_of(end - 1 + offset) + 1 {
    invariant every minute: Minute {
      calendar.is_working(minute)
        == ((old calendar).is_working(minute)
          or (start <= minute < end
            and minute + offset < day * minutes_per_day
            and @is_open(minute + offset)))
    }

    date = time.Date.from_day_number(day)
    if @holidays.has(date) { continue }
    midnight = day * minutes_per_day - offset
    add_day(edit calendar, week, Weekday.all[date.weekday() - 1], midnight, start, end)
  }
}

fn add_day(
  edit calendar: Calendar,
  week: [Hours],
  day: Weekday,
  midnight: Int,
  start: Minute,
  end: Minute,
) {
  proved require is_by_opening(week)
  proved require every minute: Minute {
    if calendar.is_working(minute) { minute < max(midnight, start) }
  }

  claim every minute: Minute {
    calendar.is_working(minute)
      == ((old calendar).is_working(minute)
        or (start <= minute < end and is_within(week, day, minute - midnight)))
  }

  // The office has closed by the time this day begins, so its first shift is added in order.
  proof no_gap_after_closing(calendar, max(midnight, start))
  for hours in week {
    if hours.day != day { continue }
    calendar.add_shift(max(midnight + hours.opens, start), min(midnight + hours.closes, end))
  }
}

fn day_of(local_minute: Int) -> Int { local_minute.floor_div(minutes_per_day) }
fn moment_of(minute: Minute) -> Moment { Moment.from_seconds(minute * 60) }
fn first_minute_from(moment: Moment) -> Minute { moment.seconds().ceil_div(60) }

// The rest of this file defines the terms that the claims use.

// `local_minute` is what the office's clocks show, as minutes since 1970 began.
spec fn Office.is_open(self, local_minute: Int) -> Bool {
  day = time.DayNumber.of(local_minute.floor_div(minutes_per_day)) else return false
  date = time.Date.from_day_number(day)
  not @holidays.has(date)
    and is_within(@hours, Weekday.all[date.weekday() - 1], local_minute.floor_mod(minutes_per_day))
}

spec fn is_within(week: [Hours], day: Weekday, minute_of_day: Int) -> Bool {
  any hours in week {
    hours.day == day and hours.opens <= minute_of_day < hours.closes
  }
}

spec fn is_by_opening(week: [Hours]) -> Bool {
  every j in 0..week.size {
    every i in 0..j { week[i].opens <= week[j].opens }
  }
}
