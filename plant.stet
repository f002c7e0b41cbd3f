// What's known about the UPS and its strings. This module uses no ports.
import ./recovery { Condition, Mark, Period, Recovery }

// A change that the power controller reports. The texts are the names of strings.
pub type Event =
  | mains_on
  | mains_failed  // This is a real outage.
  | drill_began   // The load was put on the batteries on purpose, until the next `mains_on`.
  | floating(Text)
  | off_float(Text)
  | healthy(Text)
  | unhealthy(Text)

// Why a booking can't start, or can't go on.
pub table Obstacle  | description: Str {
  controller_silent | "the power controller isn't answering"
  no_mains          | "the mains isn't on"
  too_few_floating  | "too few other strings are floating and healthy"
}

type Mains = unknown | on | drill | failed

// A string is neither floating nor healthy until the controller has said that it is.
type BatteryString { is_reported_floating: Bool = false, is_reported_healthy: Bool = false }

fn BatteryString.is_floating(self) -> Bool { @is_reported_floating }

fn BatteryString.protects_load(self) -> Bool { @is_floating() and @is_reported_healthy }

pub type Plant {
  minimum_floating: Int,
  strings: Map<Text, BatteryString>,
  mains: Mains = :unknown,
  is_in_touch: Bool = false,
  recovery: Recovery,
  // A period runs from one answer of the controller's to the next.
  period_start: MonotonicTime,
  period_condition: Condition = :unsettled,
}

pub fn Plant.new(names: [Text], minimum_floating: Int, now: MonotonicTime) -> Plant {
  strings = Map<Text, BatteryString>.of(names, name => (name, BatteryString {}))
  Plant { minimum_floating, strings, recovery: Recovery.new(), period_start: now }
}

pub fn Plant.hear(edit self, event: Event) {
  match event {
    :mains_on => @mains = :on
    :mains_failed => @mains = :failed
    :drill_began => if @mains is not :failed { @mains = :drill }
    :floating(name) | :off_float(name) => if edit @strings.get(name) is some(string) {
      string.is_reported_floating = event is :floating(_)
    }
    :healthy(name) | :unhealthy(name) => if edit @strings.get(name) is some(string) {
      string.is_reported_healthy = event is :healthy(_)
    }
  }

  @period_condition = worse(@period_condition, @condition())
}

// Says that every event from before `asked_at` has been heard. The time until the answer came isn't
// counted at either end of a float, so a slow controller can't make one look longer than it was.
pub fn Plant.catch_up(edit self, asked_at: MonotonicTime, answered_at: MonotonicTime) {
  @recovery.record(Period { start: @period_start, end: asked_at, condition: @period_condition })
  @period_start = answered_at
  @period_condition = @condition()
  @is_in_touch = true
}

pub fn Plant.lose_touch(edit self) { @is_in_touch = false }

pub fn Plant.mark(self) -> Mark { @recovery.mark() }

fn Plant.condition(self) -> Condition {
  if @mains is :failed { return :real_outage }
  is_settled = @mains is :on and @strings.all((_, string) => string.is_floating())
  if is_settled { :all_floating } else { :unsettled }
}

table worse(a: Condition, b: Condition) -> Condition {
  :real_outage  | _             => :real_outage
  _             | :real_outage  => :real_outage
  :all_floating | :all_floating => :all_floating
  _             | _             => :unsettled
}

// Why the load isn't safe without this string, if it isn't.
pub fn Plant.danger_without(self, name: Str) -> Obstacle? {
  if not @is_in_touch { return :controller_silent }
  if @mains is not :on { return :no_mains }
  others = @strings.count((other, string) => other != name and string.protects_load())
  if others < @minimum_floating { :too_few_floating } else { none }
}
