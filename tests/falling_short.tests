// A string that gives out during its test has failed it, whatever the scheduler was doing then.
import tasks
import upstest {
  ActionFailed, Booking, BookingId, Event, Logbook, News, NotRestored, PowerController, Scheduler,
  Settings,
}
import ./helpers {
  Fault, SlowLine, begin_timing, booking, defaults, fail_test, hanging, keeping, long_booking,
  run_until, stuck,
}

with upstest

test "a test whose string is exhausted falls short, and is restored at once" {
  upstest.run(keeping(2), (edit scheduler) => {
    id = fail_test(edit scheduler, "A")
    expect Logbook.outcome(id) is some(:fell_short(lasted)) and lasted.seconds() == 240
    expect PowerController.is_all_floating()
  })
}

test "another string's exhaustion, or an earlier one, doesn't fail a test" {
  upstest.run(keeping(2), (edit scheduler) => {
    id = scheduler.book(booking("A"))
    PowerController.report(:exhausted("A"))
    scheduler.run_for(4m)
    PowerController.report(:exhausted("B"))
    scheduler.run_for(1h)
    expect Logbook.outcome(id) == :completed
  })
}

test "an equalize charge never falls short" {
  upstest.run(keeping(2), (edit scheduler) => {
    id = scheduler.book(booking("A", kind: :equalize_charge))
    scheduler.step()
    PowerController.report(:exhausted("A"))
    expect scheduler.cancel(id) and Logbook.outcome(id) == :canceled
  })
}

// A test that's been stopped discharges until its string has been restored.

test "a string that gave out just before a cancel or a lost answer has still fallen short" {
  upstest.run(keeping(2), (edit scheduler) => {
    id = scheduler.book(booking("A"))
    scheduler.run_for(4m)
    PowerController.report(:exhausted("A"))
    if each(true, false) {
      _ = scheduler.cancel(id)
    } else {
      PowerController.events_after.answer_next(:down)
    }

    other = scheduler.book(booking("B"))
    scheduler.run_for(1h)
    expect Logbook.news(other) == [:booked, :waiting(:too_few_floating)]
    expect Logbook.outcome(id) is some(:fell_short(_))
  })
}

type Happening =
  | step
  | minute
  | cancel
  | lost_answer
  | refused_restore
  | ignored_restore
  | trouble_elsewhere
  | exhaustion

type Happenings = List<Happening> where it.size <= 12

// Returns whether string A gave out. It can only do that while it's really discharging.
fn live_through(edit scheduler: Scheduler, id: BookingId, happenings: [Happening]) -> Bool {
  var gave_out = false
  for happening in happenings {
    match happening {
      :step => scheduler.step()
      :minute => _ = tasks.sleep(1m)
      :cancel => _ = scheduler.cancel(id)
      :lost_answer => PowerController.events_after.answer_next(:down)
      :refused_restore => PowerController.restore.answer_next(:refused("stuck"))
      :ignored_restore => PowerController.restore.answer_next(:done)
      :trouble_elsewhere => for event in [Event.unhealthy("C"), :healthy("C")] {
        PowerController.report(event)
      }
      :exhaustion => if PowerController.states["A"] is :discharging {
        PowerController.report(:exhausted("A"))
        gave_out = true
      }
    }
  }

  gave_out
}

test "a test falls short exactly if its string gave out" (happenings: Happenings) {
  is_start_confirmed = each(true, false)
  upstest.run(keeping(2), (edit scheduler) => {
    id = scheduler.book(Booking {
      ..booking("A"),
      duration: 1h,
      start: job => {
        upstest.start(job)
        if not is_start_confirmed { fail ActionFailed { reason: "no answer" } }
      },
    })

    // Otherwise a start that failed would be undone before anything could happen.
    if not is_start_confirmed { PowerController.restore.answer_next(:refused("stuck")) }
    scheduler.step()
    gave_out = live_through(edit scheduler, id, happenings)
    scheduler.run_for(2h)
    expect (Logbook.outcome(id) is some(:fell_short(_))) == gave_out

    // B can only be spared if A is still counted on.
    other = scheduler.book(booking("B"))
    scheduler.step()
    expect Logbook.news(other).has(:started) == not gave_out
  })
}

test "a shutdown doesn't hide that a string gave out" (happenings: Happenings) {
  gave_out = upstest.run(keeping(2), (edit scheduler) => {
    id = scheduler.book(Booking { ..booking("A"), duration: 1h })
    scheduler.step()
    live_through(edit scheduler, id, happenings)
  })

  expect (Logbook.outcome(BookingId(1)) is some(:fell_short(_))) == gave_out
}

test "a string that the load drains after its test was stopped hasn't fallen short" {
  upstest.run(keeping(2), (edit scheduler) => {
    id = scheduler.book(booking("A"))
    scheduler.step()
    PowerController.restore.answer_next(:done)  // It can't float until the mains is back.
    PowerController.report(each(Event.mains_failed, :drill_began))
    if each(true, false) { scheduler.step() }
    for event in [Event.exhausted("A"), :mains_on] { PowerController.report(event) }
    scheduler.run_for(5m)
    expect Logbook.outcome(id) == :interrupted(:no_mains)
  })
}

test "a string that can't be restored only falls short if it gives out within its duration" {
  (time, is_short) = each((8m, true), (12m, false))
  for _ in 0..20 { PowerController.restore.answer_next(:refused("stuck")) }
  upstest.run(keeping(2), (edit scheduler) => {
    id = scheduler.book(booking("A"))
    scheduler.step()
    if each(true, false) and not is_short { scheduler.run_for(10m) }  // It passes.
    _ = scheduler.cancel(id)
    scheduler.run_for(time)
    PowerController.report(:exhausted("A"))
    scheduler.run_for(1h)
    expect Logbook.outcome(id) is some(outcome) and (outcome is :fell_short(_)) == is_short
  })
}

// A shutdown judges a test as a cancel does, however long the restore takes.

// Reports each event this long after the start, if A is still discharging then.
pub fn report_all(start: Moment, reports: [(Duration, Event)]) {
  for (time, event) in reports.sorted_by(report => report.0) {
    _ = tasks.sleep(max(start + time - Clock.now(), 0s))
    if PowerController.states["A"] is :discharging { PowerController.report(event) }
  }
}

// Tests A for two hours, but shuts down after one. Returns the strings that weren't restored.
fn shut_down(
  shutdown_limit: Duration,
  fault: Fault,
  works_after: Duration,
  reports: [(Duration, Event)],
) -> List<Text> {
  start = begin_timing()
  (left, _) = tasks.all(
    () => {
      upstest.run(Settings { ..keeping(2), shutdown_limit }, (edit scheduler) => {
        _ = scheduler.book(stuck(long_booking("A"), works_after, fault))
        scheduler.run_for(1h)
        _ = tasks.sleep(2ms)
      }) catch NotRestored(failure) {
        return failure.strings
      }

      List<Text>()
    },
    () => report_all(start, reports),
  )

  left
}

pub fn is_soon_after(time: Duration, earliest: Duration) -> Bool { 0s <= time - earliest <= 2s }

// The last that was logged, with how long after the first.
pub fn last_news() -> (Duration, News) {
  last = Logbook.entries.last() else panic("something was logged")
  (last.at - Logbook.entries[0].at, last.news)
}

test "a shutdown that gives up on a string still logs that it fell short" {
  gave_out = each(70m, 1h + 1ms)
  expect shut_down(30m, :fails_at_once, 99h, [(gave_out, :exhausted("A"))]) == ["A"]
  (time, news) = last_news()
  expect is_soon_after(time, 90m)
  expect news is :abandoned(:fell_short(lasted)) and is_soon_after(lasted, gave_out)
}

test "a shutdown that gives up on a string at once still logs that it fell short" {
  expect shut_down(0s, :fails_at_once, 99h, [(1h + 1ms, :exhausted("A"))]) == ["A"]
  expect last_news().1 == :abandoned(:fell_short(1h + 2ms))
}

test "a string that a drill may have drained during the shutdown hasn't fallen short" {
  reports: List<(Duration, Event)> = [(65m, :drill_began), (70m, :exhausted("A"))]
  expect shut_down(30m, :fails_at_once, 99h, reports) == ["A"]
  expect last_news().1 == :abandoned(:shut_down)
}

test "a string that outlasts its test during the shutdown hasn't fallen short" {
  expect shut_down(forever, each(Fault.all), 4h, [(3h, :exhausted("A"))]).is_empty()
  (time, news) = last_news()
  expect news == :ended(:shut_down) and 4h <= time <= 4h + 1m
}

test "a string that gives out during the shutdown lasted until then, and not until its restore" {
  expect shut_down(forever, each(Fault.all), 4h, [(90m, :exhausted("A"))]).is_empty()
  expect last_news().1 is :ended(:fell_short(lasted)) and is_soon_after(lasted, 90m)
}

// The request that's made at 115 s is answered at 123 s, when the test's time is up.
test "a slow answer during the shutdown doesn't hide that a string gave out in its last second" {
  start = begin_timing()
  var reports: List<(Duration, Event)> = [(119s, :exhausted("A"))]
  if each(true, false) { reports.push((110s, :healthy("C"))) }
  _ = tasks.all(
    () => with PowerController = SlowLine { from: start + 1m + 1ms, answer_delay: 8s } {
      expect upstest.run(Settings { ..defaults(2), shutdown_limit: 5m }, (edit scheduler) => {
        _ = scheduler.book(stuck(Booking { ..booking("A"), duration: 2m }))
        scheduler.run_for(1m)
      }) fails NotRestored { strings: ["A"] }
    },
    () => report_all(start, reports),
  )

  expect last_news().1 is :abandoned(:fell_short(_))
}

type Stop = cancel | shutdown

// In tens of seconds from the start.
type Slot = Int where 1 <= it <= 8

// A's test would last 45 s, and is stopped after 11 s. The run gives up on it after 95 s.
test "a stopped test falls short exactly if its string gave out in time, with the mains on" (
  fault: Fault,
  works_in: Slot?,
  exhausted_in: Slot,
  drill_in: Slot?,
  has_hanging_neighbor: Bool,
  has_slow_line: Bool,
) {
  start = begin_timing()
  stop = each(Stop.all)
  gave_out = exhausted_in * 10s
  works_after = works_in.map(slot => slot * 10s + 5s) else 99h
  var reports: List<(Duration, Event)> = [(gave_out, :exhausted("A"))]
  if drill_in is some(slot) { reports.push((slot * 10s + 3s, :drill_began)) }

  shutdown_limit = if stop is :shutdown { 84s } else { 0s }
  settings = Settings { ..defaults(1), action_limit: 25s, shutdown_limit }
  line = SlowLine { from: start + 11s, answer_delay: if has_slow_line { 1500ms } else { 0s } }
  _ = tasks.all(
    () => with PowerController = line {
      upstest.run(settings, (edit scheduler) => {
        ids = [
          scheduler.book(stuck(Booking { ..booking("A"), duration: 45s }, works_after, fault)),
          scheduler.book(hanging(long_booking("B", if has_hanging_neighbor { 0s } else { 99h }))),
        ]

        scheduler.step()
        _ = tasks.sleep(11s)
        if stop is :cancel {
          for id in ids { _ = scheduler.cancel(id) }
          run_until(edit scheduler, start + 95s)
        }
      }) catch NotRestored(_) {}
    },
    () => report_all(start, reports),
  )

  was_reported = PowerController.events_after(0) is :events(events) and events.has(:exhausted("A"))
  was_in_drill = drill_in is some(slot) and slot < exhausted_in
  is_short = was_reported and gave_out < 45s and not was_in_drill
  (:ended(outcome) | :abandoned(outcome)) = Logbook.news(BookingId(1)).last() else panic("it ended")
  if is_short {
    expect outcome is :fell_short(lasted) and gave_out <= lasted <= gave_out + 4s
  } else {
    expect outcome == if stop is :cancel { :canceled } else { :shut_down }
  }
}
