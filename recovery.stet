// Tracks whether the strings have recovered from the latest real outage.

const recovery_time = 24h

// The worst that was true of the UPS at any time during a period.
pub type Condition = all_floating | unsettled | real_outage

pub data Period { start: MonotonicTime, end: MonotonicTime, condition: Condition }

// A place in the history of periods. It's a count and not a time, so setting the clock can't move
// an outage to the other side of a booking.
pub type Mark { periods: Size }

pub type Recovery {
  periods: Size = 0,
  // The number of the latest period with a real outage, until the strings have recovered from it.
  unrecovered_outage: Size? = none,
  floating_since: MonotonicTime? = none,
  pub readonly history: ProofOnly<List<Period>> = proof_only([]),
}
  claim @history.size == @periods
  claim if @floating_since is some(since) {
    any first in 0..@history.size {
      is_float(@history, first, @history.size) and @history[first].start == since
    }
  } else {
    @history.size == 0 or @history[@history.size - 1].condition is not :all_floating
  }
  claim if @unrecovered_outage is some(outage) {
    outage < @history.size and is_unrecovered(@history, outage)
  }
  claim every outage in 0..@history.size {
    if is_unrecovered(@history, outage) { @unrecovered_outage is some(latest) and latest >= outage }
  }

// Whether the strings began to float in period `first`, and did so without a break until `end`.
spec fn is_float(history: [Period], first: Int, end: Int) -> Bool {
  0 <= first < end <= history.size
    and (first == 0 or history[first - 1].condition is not :all_floating)
    and every i in first..end { history[i].condition is :all_floating }
}

spec fn is_day_of_float(history: [Period], first: Int, end: Int) -> Bool {
  is_float(history, first, end) and history[end - 1].end - history[first].start >= 24h
}

// Whether this period had a real outage, and the strings haven't since floated for 24 unbroken
// hours.
spec fn is_unrecovered(history: [Period], outage: Int) -> Bool {
  0 <= outage < history.size
    and history[outage].condition is :real_outage
    and every first in outage..history.size {
      every end in first..=history.size { not is_day_of_float(history, first, end) }
    }
}

pub fn Recovery.new() -> Recovery { Recovery {} }

// Adds the next period. Each has to follow the one before, with nothing missed in between.
pub fn Recovery.record(edit self, period: Period) {
  claim @history == old @history + [period]

  match period.condition {
    :real_outage => {
      @unrecovered_outage = @periods
      @floating_since = none
    }
    :unsettled => @floating_since = none
    :all_floating => {
      since = @floating_since else period.start
      @floating_since = since
      if period.end - since >= recovery_time { @unrecovered_outage = none }
    }
  }

  @periods += 1
  @history = proof_only(@history + [period])
}

pub fn Recovery.mark(self) -> Mark { Mark { periods: @periods } }

// Whether there's been a real outage since the mark, and no 24 unbroken hours of float after it.
pub fn Recovery.has_unrecovered_outage(self, since: Mark) -> Bool {
  claim result == any outage in since.periods..@history.size { is_unrecovered(@history, outage) }

  @unrecovered_outage is some(outage) and outage >= since.periods
}

// Whether there's been any real outage with no 24 unbroken hours of float after it.
pub fn Recovery.is_under_way(self) -> Bool {
  claim result == any outage in 0..@history.size { is_unrecovered(@history, outage) }

  @unrecovered_outage is not none
}
