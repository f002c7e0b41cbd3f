// What's known about one string: its latest report, its health, and any recharge time that it owes.
import ./event { Event }

// The latest of these that the controller has said of a string. The first two are both on float.
pub type Report = floating | recharging | off_float

// Where a string is with the recharge time that a test or its exhaustion leaves it owing.
pub type Recharge = not_owed | owed | counting(MonotonicTime)

pub type BatteryString {
  pub readonly report: Report = :off_float,
  pub readonly is_reported_healthy: Bool = false,
  pub readonly is_taken: Bool = false,
  // The duration of the longest test that it has failed since it was last cleared.
  pub readonly longest_failed: Duration? = none,
  pub readonly recharge: Recharge = :not_owed,
}

// A string is neither floating nor healthy until the controller has said that it is.
pub fn BatteryString.new() -> BatteryString { BatteryString {} }

pub fn BatteryString.is_reported_on_float(self) -> Bool { @report is not :off_float }

// A string that's been taken isn't free, though the controller may still report it on float.
pub fn BatteryString.is_free_and_on_float(self) -> Bool {
  @is_reported_on_float() and not @is_taken
}

pub fn BatteryString.is_free_and_floating(self) -> Bool { @report is :floating and not @is_taken }

pub fn BatteryString.is_recharging(self) -> Bool {
  @report is :recharging or @recharge is not :not_owed
}

pub fn BatteryString.protects_load_if_full(self) -> Bool {
  @is_free_and_on_float() and @is_reported_healthy and @longest_failed is none
}

pub fn BatteryString.protects_load(self) -> Bool {
  @protects_load_if_full() and not @is_recharging()
}

// Hears an event that names this string.
pub fn BatteryString.hear(edit self, event: Event, recharge_time: Duration) {
  match event {
    :floating(_) => @report = :floating
    :recharging(_) => @report = :recharging
    :off_float(_) => @report = :off_float
    :healthy(_) => @is_reported_healthy = true
    :unhealthy(_) => @is_reported_healthy = false
    :exhausted(_) => @owe(recharge_time)
    :mains_on | :mains_failed | :drill_began => {}
  }
}

pub fn BatteryString.take_off_float(edit self) { @is_taken = true }

pub fn BatteryString.put_back(edit self, may_be_discharged: Bool, recharge_time: Duration) {
  @is_taken = false
  if may_be_discharged { @owe(recharge_time) }
}

// A failure is only made up for by a pass that's at least as long.
pub fn BatteryString.record_test(edit self, duration: Duration, has_passed: Bool) {
  if @longest_failed is some(longest) and longest > duration { return }
  @longest_failed = if has_passed { none } else { duration }
}

// The rest of this file is all that changes `recharge`. The time is owed, then counted while the
// string takes charge, and owed in full again after any break.

fn BatteryString.owe(edit self, recharge_time: Duration) {
  if recharge_time > 0s { @recharge = :owed }
}

// Call this after each event, so that even the shortest break is noticed.
pub fn BatteryString.restart_recharge_if_broken(edit self, is_mains_on: Bool) {
  claim self == BatteryString {
    ..old self,
    recharge: match old @recharge {
      :counting(_) if not is_mains_on or @report is :off_float or @is_taken => :owed
      else => old @recharge
    },
  }

  if @recharge is :counting(_) and not @is_taking_charge(is_mains_on) { @recharge = :owed }
}

// Call this after each answer from the controller. The count begins when an answer comes, and only
// goes up to when one was asked for.
pub fn BatteryString.count_recharge(
  edit self,
  is_mains_on: Bool,
  recharge_time: Duration,
  asked_at: MonotonicTime,
  answered_at: MonotonicTime,
) {
  match @recharge {
    :not_owed => {}
    :owed => if @is_taking_charge(is_mains_on) { @recharge = :counting(answered_at) }
    :counting(since) => if asked_at - since >= recharge_time { @recharge = :not_owed }
  }
}

fn BatteryString.is_taking_charge(self, is_mains_on: Bool) -> Bool {
  is_mains_on and @is_free_and_on_float()
}
