// Counts a ticket's working minutes as running or paused, and finds where it missed its deadline.
import ./calendar { Calendar, Minute }
import ./workflow { Mode }

// A timeline has a phase for each step. It lasts until the next one begins, which may be in the
// same minute.
pub data Phase { since: Minute, mode: Mode, promise: Size }

// A late minute, the position of the step that was then in force, and the promise that was broken.
pub data Miss { at: Minute, step: Size, promise: Size }

pub data Tally {
  running: Int = 0,
  paused: Int = 0,
  miss: Miss? = none,  // in the first minute that left it unresolved and over its promise
}

// Counts from the first phase's start until just before `end`.
pub fn tally(calendar: Calendar, phases: [Phase], end: Minute) -> Tally {
  require phases.size > 0 and is_in_order(phases) and phases[phases.size - 1].since <= end

  spec start = phases[0].since
  claim result.running == count_minutes(calendar, phases, end, is_running: true)
  claim result.paused == count_minutes(calendar, phases, end, is_running: false)
  claim result.running + result.paused == calendar.count_working(start, end)
  claim is_first_late(calendar, phases, end, result.miss?.at)
  claim if result.miss is some(miss) { is_in_its_phase(phases, miss) }

  var total = Tally {}
  for index, phase in phases {
    invariant total.running == count_minutes(calendar, phases, boundary(phases, index, end), true)
    invariant total.paused == count_minutes(calendar, phases, boundary(phases, index, end), false)
    invariant is_first_late(calendar, phases, boundary(phases, index, end), total.miss?.at)

    until = if phases.get(index + 1) is some(next) { next.since } else { end }
    proof phase_holds(phases, index, until)
    proof counts_through_phase(calendar, phases, phase, until)
    if total.miss is none and find_late_minute(calendar, phase, until, total.running) is some(at) {
      total.miss = Miss { at, step: index, promise: phase.promise }
    }

    minutes = calendar.working_minutes(phase.since, until)
    if phase.mode == :running { total.running += minutes } else { total.paused += minutes }
  }

  proof counts_add_up(calendar, phases, end)
  total
}

// Finds the phase's first late minute, given the minutes that were charged before the phase.
pub fn find_late_minute(calendar: Calendar, phase: Phase, until: Minute, charged: Int) -> Minute? {
  require phase.since <= until
  claim if result is some(late) {
    phase.since <= late < until and is_over(calendar, phase, charged, late)
  }

  claim every minute in phase.since..(result else until) {
    not is_over(calendar, phase, charged, minute)
  }

  if phase.mode == :resolved or phase.since == until { return none }
  if charged > phase.promise { return phase.since }
  if phase.mode == :paused { return none }

  allowance = phase.promise - charged
  var low: Minute = phase.since, high: Minute = until
  if calendar.working_minutes(phase.since, high) <= allowance { low = high }
  while high - low > 1 {
    invariant phase.since <= low <= high <= until

    // This is a binary search: the allowance lasts until `low`, and not until `high`.
    invariant calendar.count_working(phase.since, low) <= allowance
    invariant low == until or (low < high and calendar.count_working(phase.since, high) > allowance)

    middle = low + (high - low) / 2
    if calendar.working_minutes(phase.since, middle) <= allowance {
      low = middle
    } else {
      high = middle
    }
  }

  if low == until { none } else { low }
}

// The rest of this file defines the terms that the claims use, and proves facts about them.

fn is_in_order(phases: [Phase]) -> Bool {
  every i in 1..phases.size { phases[i - 1].since <= phases[i].since }
}

spec fn phase_at(phases: [Phase], minute: Int) -> Phase? {
  last = phases.last() else return none
  if last.since <= minute { last } else { phase_at(phases[..phases.size - 1], minute) }
}

// Looks at each minute before `end`, and counts the working ones in which the clock ran, or didn't.
pub spec fn count_minutes(calendar: Calendar, phases: [Phase], end: Int, is_running: Bool) -> Int {
  decreases end - (phases.first()?.since else end)

  if phases.size == 0 or end <= phases[0].since { return 0 }
  counts = calendar.is_working(end - 1)
    and phase_at(phases, end - 1) is some(phase)
    and (phase.mode == :running) == is_running
  count_minutes(calendar, phases, end - 1, is_running) + Int(counts)
}

spec fn is_late(calendar: Calendar, phases: [Phase], minute: Int) -> Bool {
  phase_at(phases, minute) is some(phase)
    and phase.mode != :resolved
    and count_minutes(calendar, phases, minute + 1, is_running: true) > phase.promise
}

pub spec fn is_first_late(
  calendar: Calendar,
  phases: [Phase],
  end: Int,
  missed_at: Minute?,
) -> Bool {
  first = phases.first() else return missed_at is none
  late = missed_at
    else return every minute in first.since..end { not is_late(calendar, phases, minute) }
  first.since <= late < end
    and is_late(calendar, phases, late)
    and every minute in first.since..late { not is_late(calendar, phases, minute) }
}

// The miss names the last phase to have begun by its minute, and that phase's promise.
pub spec fn is_in_its_phase(phases: [Phase], miss: Miss) -> Bool {
  phase = phases.get(miss.step) else return false
  phase.since <= miss.at < boundary(phases, miss.step + 1, miss.at + 1)
    and miss.promise == phase.promise
}

spec fn boundary(phases: [Phase], index: Int, end: Int) -> Int { phases.get(index)?.since else end }

spec fn is_over(calendar: Calendar, phase: Phase, charged: Int, minute: Int) -> Bool {
  added = if phase.mode == :running { calendar.count_working(phase.since, minute + 1) } else { 0 }
  phase.mode != :resolved and charged + added > phase.promise
}

proof fn phase_holds(phases: [Phase], index: Int, until: Int) {
  require 0 <= index < phases.size
  require every later in index + 1..phases.size { until <= phases[later].since }
  claim every minute in phases[index].since..until { phase_at(phases, minute) == phases[index] }

  if index < phases.size - 1 { phase_holds(phases[..phases.size - 1], index, until) }
}

proof fn counts_through_phase(calendar: Calendar, phases: [Phase], phase: Phase, until: Int) {
  require phases.size > 0 and phases[0].since <= phase.since <= until
  require every minute in phase.since..until { phase_at(phases, minute) == phase }
  decreases until - phase.since
  claim every end in phase.since..until + 1 {
    count_minutes(calendar, phases, end, true)
      == count_minutes(calendar, phases, phase.since, true)
        + if phase.mode == :running { calendar.count_working(phase.since, end) } else { 0 }
  }

  claim count_minutes(calendar, phases, until, false)
    == count_minutes(calendar, phases, phase.since, false)
      + if phase.mode == :running { 0 } else { calendar.count_working(phase.since, until) }

  if phase.since < until { counts_through_phase(calendar, phases, phase, until - 1) }
}

proof fn counts_add_up(calendar: Calendar, phases: [Phase], end: Int) {
  require phases.size > 0
  decreases end - phases[0].since
  claim count_minutes(calendar, phases, end, true) + count_minutes(calendar, phases, end, false)
    == calendar.count_working(phases[0].since, end)

  if phases[0].since < end { counts_add_up(calendar, phases, end - 1) }
}

// Phases that begin at the end or later make no difference.
pub proof fn later_phases_are_ignored(
  calendar: Calendar,
  phases: [Phase],
  kept: Int,
  end: Int,
  missed_at: Minute?,
) {
  require 0 < kept <= phases.size
  require every later in kept..phases.size { end <= phases[later].since }
  require is_first_late(calendar, phases[..kept], end, missed_at)
  claim count_minutes(calendar, phases, end, true)
    == count_minutes(calendar, phases[..kept], end, true)
  claim count_minutes(calendar, phases, end, false)
    == count_minutes(calendar, phases[..kept], end, false)
  claim is_first_late(calendar, phases, end, missed_at)

  prove every minute in phases[0].since..end {
    is_late(calendar, phases, minute) == is_late(calendar, phases[..kept], minute)
  } by {
    minute_ignores_later_phases(phases, kept, minute)
  }
}

proof fn minute_ignores_later_phases(phases: [Phase], kept: Int, minute: Int) {
  require 0 <= kept <= phases.size
  require every later in kept..phases.size { minute < phases[later].since }
  claim phase_at(phases, minute) == phase_at(phases[..kept], minute)

  if kept < phases.size {
    minute_ignores_later_phases(phases[..phases.size - 1], kept, minute)
  }
}
