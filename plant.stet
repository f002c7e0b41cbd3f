// What's known about the whole UPS, and the rules for taking a string off float. This module uses
// no ports.

part plant_spec

import ./battery_string { BatteryString, Recharge, Report }
import ./event { Event, string_named_in }
import ./job { Job }
import ./recovery { Condition, Mark, Period, Recovery }

// Why a booking can't start, or can't go on.
pub table Obstacle    | description: Str {
  controller_silent   | "the power controller isn't answering"
  no_mains            | "the mains isn't on"
  too_few_floating    | "too few other strings are floating and healthy"
  string_busy         | "another booking has the string"
  string_not_floating | "the string isn't floating"
  recovering          | "the strings haven't yet floated for 24 hours since an outage"
  recharging          | "its string, or one that it relies on, is still recharging"
}

pub type Verdict = start | wait(Obstacle) | drop

// A string that a booking has taken. There's at most one of these for each string, and the string
// can't be taken again until it's given to `Plant.put_back`.
pub unique type OffFloat { pub readonly job: Job } must finish

type Mains = unknown | on | drill | failed

pub type Plant {
  pub readonly minimum_floating: Int,
  pub readonly recharge_time: Duration,
  strings: Map<Text, BatteryString>,
  mains: Mains = :unknown,
  pub readonly is_in_touch: Bool = false,
  recovery: Recovery,
  // A period runs from one answer of the controller's to the next.
  period_start: MonotonicTime,
  period_condition: Condition = :unsettled,
}
  // No outage, and no break in the float, is missing from its period.
  claim if @mains is :failed { @period_condition is :real_outage }
  claim if @period_condition is :all_floating {
    @mains is :on
      and every _, string in @strings { string.report is :floating and not string.is_taken }
  }
  claim every method except [catch_up] {
    if old @period_condition is :real_outage { @period_condition is :real_outage }
      and if @period_condition is :all_floating { old @period_condition is :all_floating }
  }
  claim every method except [put_back] {
    every name: Text {
      if (old self).is_taken(name) { @is_taken(name) }
    }
  }
  claim every method except [take_off_float, put_back] {
    every name: Text { @is_taken(name) == (old self).is_taken(name) }
  }
  claim every method except [hear] {
    every name: Text {
      @report(name) == (old self).report(name)
        and @is_reported_healthy(name) == (old self).is_reported_healthy(name)
    }
  }
  claim every method except [record_test] {
    every name: Text { @longest_failed(name) == (old self).longest_failed(name) }
  }
  claim every method { @minimum_floating == old @minimum_floating }
  claim every method { @recharge_time == old @recharge_time }

  // A recharge time is unbroken: it isn't being counted after any event that leaves the string off
  // float or the mains off, or while a booking has the string.
  claim every _, string in @strings {
    if string.recharge is :counting(_) {
      @mains is :on and string.report is not :off_float and not string.is_taken
    }
  }
  claim every method except [hear, catch_up, put_back] {
    every name: Text { @recharge(name) == (old self).recharge(name) }
  }

pub fn Plant.new(
  names: [Text],
  minimum_floating: Int,
  recharge_time: Duration,
  now: MonotonicTime,
) -> Plant {
  claim result.minimum_floating == minimum_floating and result.recharge_time == recharge_time

  strings = Map<Text, BatteryString>.of(names, name => (name, BatteryString.new()))
  Plant { minimum_floating, recharge_time, strings, recovery: Recovery.new(), period_start: now }
}

pub fn Plant.hear(edit self, event: Event) {
  claim if event is :mains_failed { @mains is :failed }
  claim (@mains is :on)
    == (event is :mains_on or (old @mains is :on and event is not :mains_failed | :drill_began))

  // A string's state is whatever was last reported of that string.
  claim every name, string in old @strings {
    @report(name) == match event {
      :floating(reported) if reported == name => :floating
      :recharging(reported) if reported == name => :recharging
      :off_float(reported) if reported == name => :off_float
      else => string.report
    }
  }

  claim every name, string in old @strings {
    @is_reported_healthy(name)
      == (event == :healthy(name) or (string.is_reported_healthy and event != :unhealthy(name)))
  }

  // No event makes a recharge time run out, only exhaustion brings one back, and only that or a
  // break starts it again.
  claim every name, string in old @strings {
    is_drained = event == :exhausted(name) and @recharge_time > 0s
    is_broken = string.recharge is :counting(_) and (@mains is not :on or event == :off_float(name))
    @recharge(name) == if is_drained or is_broken { :owed } else { string.recharge }
  }

  claim @strings.size == old @strings.size

  // Whatever else is true of a flat string, it doesn't protect the load, and none of its recharge
  // time has been counted.
  claim every name, string in @strings {
    if event == :exhausted(name) and @recharge_time > 0s {
      not is_on_guard(string) and string.recharge is :owed
    }
  }

  match event {
    :mains_on => @mains = :on
    :mains_failed => @mains = :failed
    :drill_began => if @mains is not :failed { @mains = :drill }
    else => if string_named_in(event) is some(name) and edit @strings.get(name) is some(string) {
      string.hear(event, @recharge_time)
    }
  }

  for _, edit string in @strings { string.restart_recharge_if_broken(@mains is :on) }
  @period_condition = worse(@period_condition, condition_of(@mains, @strings))
}

// Says that every event from before `asked_at` has been heard. The time until the answer came isn't
// counted at either end of a float or a recharge, so a slow controller can't make one look longer
// than it was.
pub fn Plant.catch_up(edit self, asked_at: MonotonicTime, answered_at: MonotonicTime) {
  claim @recovery.history
    == old @recovery.history
      + [Period { start: old @period_start, end: asked_at, condition: old @period_condition }]
  claim @period_start == answered_at

  // A recharge time is never backdated, and runs out exactly when all of it has been counted.
  claim every name, string in old @strings {
    @recharge(name) == match string.recharge {
      :owed if @mains is :on and string.report is not :off_float and not string.is_taken =>
        :counting(answered_at)
      :counting(since) if asked_at - since >= @recharge_time => :not_owed
      else => string.recharge
    }
  }

  @recovery.record(Period { start: @period_start, end: asked_at, condition: @period_condition })
  @period_start = answered_at
  @period_condition = condition_of(@mains, @strings)
  @is_in_touch = true
  for _, edit string in @strings {
    string.count_recharge(@mains is :on, @recharge_time, asked_at, answered_at)
  }
}

pub fn Plant.lose_touch(edit self) { @is_in_touch = false }

// A string that fails a capacity test isn't healthy until it passes one that's at least as long,
// whatever the controller says.
pub fn Plant.record_test(edit self, name: Str, duration: Duration, has_passed: Bool) {
  // A failure is remembered, and only that string's pass of at least that length makes up for it.
  claim has_passed or (@longest_failed(name) is some(longest) and longest >= duration)
  claim if (old self).longest_failed(name) is some(failed) {
    (has_passed and duration >= failed)
      or (@longest_failed(name) is some(longest) and longest >= failed)
  }

  claim every other: Text {
    other == name or @longest_failed(other) == (old self).longest_failed(other)
  }

  // No more than that is asked of it.
  claim if @longest_failed(name) is some(longest) {
    ((old self).longest_failed(name) == longest and longest > duration)
      or (not has_passed and longest == duration)
  }

  @strings[name].record_test(duration, has_passed)
}

pub fn Plant.is_reported_on_float(self, name: Str) -> Bool {
  claim result == (@report(name) is some(:floating | :recharging))

  @strings.get(name) is some(string) and string.is_reported_on_float()
}

pub fn Plant.is_recharging(self, name: Str) -> Bool {
  claim result == (@report(name) == :recharging or @recharge(name) is some(:owed | :counting(_)))

  @strings.get(name) is some(string) and string.is_recharging()
}

pub fn Plant.mark(self) -> Mark { @recovery.mark() }

fn condition_of(mains: Mains, strings: Map<Text, BatteryString>) -> Condition {
  if mains is :failed { return :real_outage }
  is_settled = mains is :on and strings.all((_, string) => string.is_free_and_floating())
  if is_settled { :all_floating } else { :unsettled }
}

table worse(a: Condition, b: Condition) -> Condition {
  :real_outage  | _             => :real_outage
  _             | :real_outage  => :real_outage
  :all_floating | :all_floating => :all_floating
  _             | _             => :unsettled
}

// Why the load isn't safe without this string, if it isn't.
pub fn Plant.danger_without(self, name: Str) -> Obstacle? {
  claim (result is none)
    == (@is_in_touch and @mains is :on and @others_on_guard(name) >= @minimum_floating)

  if not @is_in_touch { return :controller_silent }
  if @mains is not :on { return :no_mains }
  others = @strings.count((other, string) => other != name and string.protects_load())
  if others < @minimum_floating { :too_few_floating } else { none }
}

// Decides what happens to a job that's due. A test isn't dropped while the controller is silent,
// since the strings may turn out to have recovered in the meantime.
pub fn Plant.verdict(self, job: Job, booked: Mark) -> Verdict {
  spec is_overtaken = job.kind is :capacity_test and @recovery.has_unrecovered_outage(booked)
  spec is_too_soon = job.kind is :capacity_test and @recovery.is_under_way()
  spec is_otherwise_free = @is_in_touch
    and not is_overtaken
    and @mains is :on
    and @others_on_guard(job.string) >= @minimum_floating
    and not @is_taken(job.string)
    and @strings.get(job.string) is some(own)
    and is_full(own)
  spec is_free_if_full = @is_in_touch
    and not is_overtaken
    and @mains is :on
    and @others_on_guard_if_full(job.string) >= @minimum_floating
    and not @is_taken(job.string)
    and @is_reported_on_float(job.string)

  claim (result is :drop) == (@is_in_touch and is_overtaken)
  claim (result is :start) == (is_otherwise_free and not is_too_soon)
  claim (result is :wait(:recovering)) == (is_otherwise_free and is_too_soon)
  claim (result is :wait(:recharging)) == (is_free_if_full and not is_otherwise_free)

  // No booking starts on a string that callers are told is recharging.
  claim if result is :start { not @is_recharging(job.string) }

  // A string that's only recharging is never the cause of another reason.
  claim if result is :wait(:too_few_floating) {
    @others_on_guard_if_full(job.string) < @minimum_floating
  }

  claim if result is :wait(:string_not_floating) { not @is_reported_on_float(job.string) }

  if not @is_in_touch { return :wait(:controller_silent) }
  if job.kind is :capacity_test and @recovery.has_unrecovered_outage(booked) { return :drop }
  string = @strings.get(job.string) else panic("only a configured string can be booked")
  if string.is_taken { return :wait(:string_busy) }
  if @mains is not :on { return :wait(:no_mains) }

  // What would hold it even if the recharging strings were full comes first.
  others = @strings.count((name, other) => name != job.string and other.protects_load_if_full())
  if others < @minimum_floating { return :wait(:too_few_floating) }
  if not string.is_reported_on_float() { return :wait(:string_not_floating) }
  if string.is_recharging() or @danger_without(job.string) is not none { return :wait(:recharging) }
  if job.kind is :capacity_test and @recovery.is_under_way() { :wait(:recovering) } else { :start }
}

pub fn Plant.take_off_float(edit self, job: Job, booked: Mark) -> OffFloat {
  proved require @verdict(job, booked) is :start

  claim result.job == job and @is_taken(job.string) and not (old self).is_taken(job.string)

  // The load still has the mains, and enough strings behind it.
  claim @mains is :on and @strings.count((_, string) => is_on_guard(string)) >= @minimum_floating

  // No test is run on drained batteries, whenever it was booked.
  claim if job.kind is :capacity_test { not @recovery.is_under_way() }

  @strings[job.string].take_off_float()
  @period_condition = worse(@period_condition, :unsettled)
  OffFloat { job }
}

pub fn Plant.put_back(edit self, take off_float: OffFloat, may_be_discharged: Bool) {
  claim every name: Text {
    @is_taken(name) == ((old self).is_taken(name) and name != old off_float.job.string)
  }

  // A string that may have been discharged owes the whole recharge time, and nothing else changes.
  claim every name: Text {
    if name == old off_float.job.string and may_be_discharged and @recharge_time > 0s {
      @recharge(name) == :owed
    } else {
      @recharge(name) == (old self).recharge(name)
    }
  }

  OffFloat { job } = take off_float
  @strings[job.string].put_back(may_be_discharged, @recharge_time)
}

// Leaves the string taken for good, and returns its name.
pub fn OffFloat.abandon(take self) -> Text {
  OffFloat { job } = take self
  job.string
}
