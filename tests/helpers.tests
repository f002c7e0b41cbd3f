// What the tests in this folder share.
import sim
import tasks
import upstest {
  ActionFailed, Booking, BookingId, Event, Kind, Logbook, News, PowerController, Scheduler,
  Settings,
}

with upstest

// The default settings, for the fake controller's three strings.
pub fn defaults(minimum_floating: Int) -> Settings {
  Settings { strings: ["A", "B", "C"], minimum_floating }
}

// The same with a step only every minute, so that hours pass quickly.
pub fn keeping(minimum_floating: Int, recharge_time: Duration = 0s) -> Settings {
  Settings { ..defaults(minimum_floating), poll_interval: 1m, recharge_time }
}

// A booking that lasts for ten minutes.
pub fn booking(string: Str, due_in: Duration = 0s, kind: Kind = :capacity_test) -> Booking {
  Booking { kind, string, due: Clock.now() + due_in, duration: 10m }
}

// A booking that lasts for two hours.
pub fn long_booking(string: Str, due_in: Duration = 0s, kind: Kind = :capacity_test) -> Booking {
  Booking { ..booking(string, due_in, kind), duration: 2h }
}

// The same booking, with a restore action that never returns by itself.
pub fn hanging(take plain: Booking) -> Booking {
  Booking { ..plain, restore: _ => { _ = tasks.sleep(forever) } }
}

// The same booking, with a restore action that waits for this long each time, and then works or
// fails as "stuck".
pub fn slow_to_restore(take plain: Booking, time: Duration, works: Bool) -> Booking {
  Booking {
    ..plain,
    restore: job => {
      _ = tasks.sleep(time)
      if not works { fail ActionFailed { reason: "stuck" } }
      upstest.restore(job)
    },
  }
}

// What a stuck restore action does until it can work.
pub type Fault = fails_at_once | does_nothing | waits

// The same booking, with a restore action that only works once this long has passed from now. If it
// fails, the reason is "stuck".
pub fn stuck(
  take plain: Booking,
  works_after: Duration = forever,
  fault: Fault = :fails_at_once,
) -> Booking {
  works_at = Clock.now() + works_after
  Booking {
    ..plain,
    restore: job => {
      if fault is :waits { _ = tasks.sleep(max(works_at - Clock.now(), 0s)) }
      if Clock.now() >= works_at {
        upstest.restore(job)
      } else if fault is not :does_nothing {
        fail ActionFailed { reason: "stuck" }
      }
    },
  }
}

// Returns the time now. From here on, each step is taken exactly on time.
pub fn begin_timing() -> Moment {
  sim.set_max_delay(0ms)
  Clock.now()
}

pub fn run_until(edit scheduler: Scheduler, end: Moment) { scheduler.run_for(end - Clock.now()) }

// Runs these bookings in a task that's canceled after this long. It fails as `run` then does.
pub fn run_and_cancel(after: Duration, settings: Settings, bookings: scope fn() -> List<Booking>) {
  tasks.limit_waits(after, () => upstest.run(settings, (edit scheduler) => {
    for each in take bookings() { _ = scheduler.book(each) }
    scheduler.run_for(forever)
  }))
}

// When this was logged of a booking, if it has been.
pub fn time_of(id: BookingId, news: News) -> Moment? {
  Logbook.entries.first_where(entry => entry.job.id == id and entry.news == news)?.at
}

// The load is on the batteries for this long, in a real outage unless the cause is a drill. Any
// `flat` strings give out ten minutes before the mains is back.
pub fn lose_mains(
  edit scheduler: Scheduler,
  length: Duration,
  cause: Event = :mains_failed,
  flat: [Text] = [],
) {
  PowerController.report(cause)
  if flat.is_empty() {
    scheduler.run_for(length)
  } else {
    scheduler.run_for(length - 10m)
    for string in flat { PowerController.report(:exhausted(string)) }
    scheduler.run_for(10m)
  }

  PowerController.report(:mains_on)
}

// A controller that takes commands at once. But from some time on, each request for events may be
// slow to reach it, and the answer slow to come back.
pub data SlowLine {
  from: Moment = Moment.epoch(),
  request_delay: Duration? = none,
  answer_delay: Duration? = none,
}

pub SlowLine is PowerController {
  fn events_after(self, count: Size) -> PowerController.events_after {
    is_slow = Clock.now() >= @from
    if is_slow and @request_delay is some(delay) { _ = tasks.sleep(delay) }
    answer = PowerController.events_after(count)
    if is_slow and @answer_delay is some(delay) { _ = tasks.sleep(delay) }
    answer
  }

  forward isolate, start_discharge, start_equalize, restore
}

// The request for events takes 4 s to reach the controller, and its answer takes 4 s to come back.
pub fn step_slowly(edit scheduler: Scheduler) {
  with PowerController = SlowLine { request_delay: 4s, answer_delay: 4s } { scheduler.step() }
}

// Tests a string, which gives out after four minutes.
pub fn fail_test(edit scheduler: Scheduler, string: Str) -> BookingId {
  id = scheduler.book(booking(string))
  scheduler.step()  // The four minutes begin once the discharge has.
  scheduler.run_for(4m)
  PowerController.report(:exhausted(string))
  scheduler.step()
  id
}

// B has to be the string of the second booking.
pub fn expect_b_restored_by(deadline: Moment) {
  expect PowerController.states["B"] is :floating
  expect time_of(BookingId(2), :ended(:shut_down)) is some(end) and end <= deadline
}

// All that's been logged of a booking, with how long after it was booked.
pub fn timeline(id: BookingId) -> List<(Duration, News)> {
  booked_at = time_of(id, :booked) else panic("it was booked")
  Logbook.entries
    .filter(entry => entry.job.id == id)
    .map(entry => (entry.at - booked_at, entry.news))
}
