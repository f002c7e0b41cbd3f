// What the tests in this folder share.
import sim
import tasks
import upstest {
  Booking, BookingId, Event, Kind, Logbook, News, PowerController, Scheduler, Settings,
}

with upstest

// For the fake controller's three strings.
pub fn keeping(minimum_floating: Int, recharge_time: Duration = 0s) -> Settings {
  Settings { strings: ["A", "B", "C"], minimum_floating, poll_interval: 1m, recharge_time }
}

// A booking that lasts for ten minutes.
pub fn booking(string: Str, due_in: Duration = 0s, kind: Kind = :capacity_test) -> Booking {
  Booking { kind, string, due: Clock.now() + due_in, duration: 10m }
}

// A booking that lasts for two hours.
pub fn long_booking(string: Str, due_in: Duration = 0s, kind: Kind = :capacity_test) -> Booking {
  Booking { ..booking(string, due_in, kind), duration: 2h }
}

// Returns the time now. From here on, each step is taken exactly on time.
pub fn begin_timing() -> Moment {
  sim.set_max_delay(0ms)
  Clock.now()
}

// When this was logged of a booking, if it has been.
pub fn time_of(id: BookingId, news: News) -> Moment? {
  Logbook.entries.first_where(entry => entry.job.id == id and entry.news == news)?.at
}

// The load is on the batteries for this long, in a real outage unless the cause is a drill. Any
// `flat` strings give out ten minutes before the mains is back.
pub fn lose_mains(
  edit scheduler: Scheduler,
  length: Duration,
  cause: Event = :mains_failed,
  flat: [Text] = [],
) {
  PowerController.report(cause)
  if flat.is_empty() {
    scheduler.run_for(length)
  } else {
    scheduler.run_for(length - 10m)
    for string in flat { PowerController.report(:exhausted(string)) }
    scheduler.run_for(10m)
  }

  PowerController.report(:mains_on)
}

// A controller that takes commands at once. But from some time on, each request for events may be
// slow to reach it, and the answer slow to come back.
pub data SlowLine {
  from: Moment = Moment.epoch(),
  request_delay: Duration? = none,
  answer_delay: Duration? = none,
}

pub SlowLine is PowerController {
  fn events_after(self, count: Size) -> PowerController.events_after {
    is_slow = Clock.now() >= @from
    if is_slow and @request_delay is some(delay) { _ = tasks.sleep(delay) }
    answer = PowerController.events_after(count)
    if is_slow and @answer_delay is some(delay) { _ = tasks.sleep(delay) }
    answer
  }

  forward isolate, start_discharge, start_equalize, restore
}
