// Which minutes are working minutes, and how many of them lie between two times.

// A minute since 1970 began, in UTC. The range has room for the years 0 to 9999.
pub type Minute = Int where -5_000_000_000 <= it <= 5_000_000_000

// The office is open from `start` until just before `end`.
type Shift { start: Minute, end: Minute, worked_before: Int }

pub type Calendar { shifts: List<Shift> }
  claim every shift in @shifts { shift.start < shift.end }
  claim every i in 0..@shifts.size {
    every j in 0..i { @shifts[j].end <= @shifts[i].start }
  }
  claim if @shifts.size > 0 { @shifts[0].worked_before == 0 }
  claim every i in 1..@shifts.size {
    @shifts[i].worked_before
      == @shifts[i - 1].worked_before + @shifts[i - 1].end - @shifts[i - 1].start
  }

pub spec fn Calendar.is_working(self, minute: Int) -> Bool {
  any shift in @shifts { shift.start <= minute < shift.end }
}

// Counts the working minutes in `from..to`, one at a time.
pub spec fn Calendar.count_working(self, from: Int, to: Int) -> Int {
  decreases to - from
  claim 0 <= result <= max(to - from, 0)

  if to <= from { 0 } else { @count_working(from, to - 1) + Int(@is_working(to - 1)) }
}

// Once the office has closed, at `start` or later, it doesn't open again.
pub spec fn Calendar.has_no_gap_from(self, start: Int) -> Bool {
  last = @shifts.last() else return true
  every minute in start..last.end { @is_working(minute) }
}

pub fn Calendar.new() -> Calendar {
  claim every minute: Minute { not result.is_working(minute) }

  Calendar { shifts: [] }
}

// Opens the office for `start..end`. Add shifts in the order of their starts. They may overlap.
pub fn Calendar.add_shift(edit self, start: Minute, end: Minute) {
  proved require @has_no_gap_from(start)
  claim @has_no_gap_from(start)
  claim every minute: Minute {
    @is_working(minute) == ((old self).is_working(minute) or start <= minute < end)
  }

  var shift = Shift { start, end, worked_before: 0 }
  if @shifts.last() is some(last) {
    shift.start = max(start, last.end)
    shift.worked_before = last.worked_before + last.end - last.start
  }

  if shift.start < shift.end { @shifts.push(shift) }
}

pub fn Calendar.working_minutes(self, from: Minute, to: Minute) -> Int {
  require from <= to
  claim result == @count_working(from, to)

  proof totals_match_counting(self, from, to)
  @worked_before(to) - @worked_before(from)
}

fn Calendar.worked_before(self, time: Minute) -> Int {
  claim result == total_before(@shifts, time)

  begun = @shifts.partition_point(shift => shift.start < time)
  proof total_is_in_last_shift(self, begun, time)
  if begun == 0 { return 0 }
  shift = @shifts[begun - 1]
  shift.worked_before + min(time, shift.end) - shift.start
}

// How much of these shifts lies before `time`.
spec fn total_before(shifts: [Shift], time: Int) -> Int {
  last = shifts.last() else return 0
  total_before(shifts[..shifts.size - 1], time) + max(min(time, last.end) - last.start, 0)
}

proof fn total_is_in_last_shift(calendar: Calendar, begun: Int, time: Int) {
  require 0 <= begun <= calendar.shifts.size
  require every i, shift in calendar.shifts { (shift.start < time) == (i < begun) }
  claim total_before(calendar.shifts, time)
    == if begun == 0 {
      0
    } else {
      calendar.shifts[begun - 1].worked_before
        + min(time, calendar.shifts[begun - 1].end)
        - calendar.shifts[begun - 1].start
    }

  spec shifts = calendar.shifts
  prove every i in 0..begun { total_before(shifts[..i], time) == shifts[i].worked_before }
}

proof fn total_grows_by_the_minute(shifts: [Shift], time: Int) {
  require every i in 0..shifts.size {
    every j in 0..i { shifts[j].end <= shifts[i].start }
  }

  claim total_before(shifts, time + 1)
    == total_before(shifts, time) + Int(any shift in shifts { shift.start <= time < shift.end })

  if shifts.size > 0 { total_grows_by_the_minute(shifts[..shifts.size - 1], time) }
}

proof fn totals_match_counting(calendar: Calendar, from: Int, to: Int) {
  require from <= to
  decreases to - from
  claim calendar.count_working(from, to)
    == total_before(calendar.shifts, to) - total_before(calendar.shifts, from)

  if from < to {
    totals_match_counting(calendar, from, to - 1)
    total_grows_by_the_minute(calendar.shifts, to - 1)
  }
}

pub proof fn no_gap_after_closing(calendar: Calendar, time: Int) {
  require every minute: Minute {
    if calendar.is_working(minute) { minute < time }
  }

  claim calendar.has_no_gap_from(time)
}
