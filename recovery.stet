// Tracks whether the strings have recovered from the latest real outage.

const recovery_time = 24h

// The worst that was true of the UPS at any time during a period.
pub type Condition = all_floating | unsettled | real_outage

pub data Period { start: MonotonicTime, end: MonotonicTime, condition: Condition }

// A place in the history of periods. It's a count and not a time, so setting the clock can't move
// an outage to the other side of a booking.
pub type Mark { periods: Size }

pub type Recovery {
  periods: Size = 0,
  // The number of the latest period with a real outage, until the strings have recovered from it.
  unrecovered_outage: Size? = none,
  floating_since: MonotonicTime? = none,
}

pub fn Recovery.new() -> Recovery { Recovery {} }

// Adds the next period. Each has to follow the one before, with nothing missed in between.
pub fn Recovery.record(edit self, period: Period) {
  match period.condition {
    :real_outage => {
      @unrecovered_outage = @periods
      @floating_since = none
    }
    :unsettled => @floating_since = none
    :all_floating => {
      since = @floating_since else period.start
      @floating_since = since
      if period.end - since >= recovery_time { @unrecovered_outage = none }
    }
  }

  @periods += 1
}

pub fn Recovery.mark(self) -> Mark { Mark { periods: @periods } }

// Whether there's been a real outage since the mark, and no 24 unbroken hours of float after it.
pub fn Recovery.has_unrecovered_outage(self, since: Mark) -> Bool {
  @unrecovered_outage is some(outage) and outage >= since.periods
}
