// Office hours as people give them, in local time, and the calendar of working minutes that
// follows.
import time
import zone
import ./calendar { Calendar, Minute }

pub const minutes_per_day = 24 * 60

pub type Weekday = mon | tue | wed | thu | fri | sat | sun
pub type MinuteOfDay = Int where 0 <= it <= minutes_per_day
pub data Hours { day: Weekday, opens: MinuteOfDay, closes: MinuteOfDay } where opens < closes

pub data Office {
  zone: zone.Zone = zone.Zone.new_utc(),
  hours: List<Hours> = [],
  holidays: Set<time.Date> = Set(),
}

// Returns the minute at which the office's clocks show this time. If they show it twice it's the
// first, and if they skip it there's none.
pub fn Office.minute_at(self, local: zone.LocalTime) -> Minute? {
  match @zone.to_moment(local) {
    :unique(moment) | :ambiguous(moment, _) => first_minute_from(moment)
    :skipped(_, _) => none
  }
}

// Shows a minute in local time. Where the clocks show that time twice, it adds the zone's name.
pub fn Office.show(self, minute: Minute) -> Text {
  // `Zone.format` would be wrong for a local time whose UTC date is outside the years 0 to 9999.
  offset = @zone.offset_at(moment_of(minute))
  wall = moment_of(minute + offset.seconds.floor_div(60))
  local = zone.LocalTime { date: time.date(wall), time: time.time_of_day(wall) }
  shown = zone.format("%a %F %H:%M", wall)
  if @zone.to_moment(local) is :ambiguous(_, _) { "{shown} {offset.name}" } else { shown }
}

// Lists the working minutes in `from..to`. A minute is one if the office's clocks then show a time
// within its hours, so a day on which the clocks change can have more of them or fewer.
pub fn Office.calendar(self, from: Minute, to: Minute) -> Calendar {
  week = @hours.sorted_by(hours => hours.opens)
  var calendar = Calendar(), start = from
  while start < to {
    // Local time is ahead of UTC by the same offset for all of `start..end`.
    offset = @zone.offset_at(moment_of(start)).seconds.floor_div(60)
    change = @zone.next_change(moment_of(start))
    end = if change is some(moment) { min(first_minute_from(moment), to) } else { to }

    for day in day_of(start + offset)..=day_of(end - 1 + offset) {
      date = time.Date.from_day_number(day)
      if @holidays.has(date) { continue }
      midnight = day * minutes_per_day - offset
      for hours in week {
        if hours.day != Weekday.all[date.weekday() - 1] { continue }
        calendar.add_shift(max(midnight + hours.opens, start), min(midnight + hours.closes, end))
      }
    }

    start = end
  }

  calendar
}

fn day_of(local_minute: Int) -> Int { local_minute.floor_div(minutes_per_day) }
fn moment_of(minute: Minute) -> Moment { Moment.from_seconds(minute * 60) }
fn first_minute_from(moment: Moment) -> Minute { moment.seconds().ceil_div(60) }
