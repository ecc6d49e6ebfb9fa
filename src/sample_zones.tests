// Awkward changes of the clocks, for the tests of several modules.
import time
import tzdata
import zone

// The zone's clocks change during the night that follows the date.
pub table ClockChange | place: Str            | date: Str {
  forward             | "Europe/London"       | "2027-03-27"
  back                | "Europe/London"       | "2027-10-30"
  behind_utc          | "America/New_York"    | "2027-11-06"
  at_midnight         | "America/Santiago"    | "2027-04-03"
  half_hour_zone      | "America/St_Johns"    | "2027-11-06"
  forward_by_half     | "Australia/Lord_Howe" | "2027-10-02"
  back_by_half        | "Australia/Lord_Howe" | "2027-04-03"
  same_name           | "Europe/Moscow"       | "2014-10-25"
  lost_day            | "Pacific/Apia"        | "2011-12-29"
  odd_seconds         | "Africa/Monrovia"     | "1972-01-06"
}

pub fn ClockChange.zone(self) -> zone.Zone { tzdata.load(@place) else panic("a known zone") }

pub fn ClockChange.moment(self) -> Moment {
  midnight = time.parse("{@date}T00:00:00Z") else panic("a valid date")
  @zone().next_change(midnight) else panic("the clocks change")
}

test "each change comes within a day of noon on its date" {
  change = each(ClockChange.all)
  date = time.Date.parse(change.date) else panic("a valid date")
  noon = zone.LocalTime { date, time: time.TimeOfDay.of(12, 0, 0) else panic("a valid time") }
  :unique(since) = change.zone().to_moment(noon) else panic("the clocks show it once")
  expect since < change.moment() < since + 24h
}
