// A real outage drops the tests that were booked before it ended, and holds later ones, until the
// strings have floated for 24 unbroken hours.
import clock { FakeClock }
import tasks
import upstest {
  Booking, BookingId, Event, Kind, Logbook, Obstacle, PowerController, Scheduler, Settings,
}
import ./helpers {
  begin_timing, booking, defaults, keeping, long_booking, lose_mains, step_slowly, time_of,
  timeline,
}

with upstest

test "a test that falls due within 24 hours of an outage is dropped, and not run" {
  upstest.run(keeping(2), (edit scheduler) => {
    id = scheduler.book(booking("A", each(30m, 2h, 24h + 58m)))
    lose_mains(edit scheduler, 1h)
    scheduler.run_for(48h)
    expect Logbook.news(id) == [:booked, :ended(:dropped)]
    expect PowerController.commands.is_empty()
  })
}

test "tests run once the strings have floated for 24 hours, though the first breaks the float" {
  upstest.run(keeping(2), (edit scheduler) => {
    ids = ["A", "B"].map(string => scheduler.book(booking(string, 25h + 1m)))
    lose_mains(edit scheduler, 1h)
    scheduler.run_for(25h)
    expect ids.all(id => Logbook.outcome(id) == :completed)
  })
}

test "a drill only delays a test, and an outage only delays an equalize charge" {
  (cause, kind) = each((Event.drill_began, Kind.capacity_test), (:mains_failed, :equalize_charge))
  upstest.run(keeping(2), (edit scheduler) => {
    id = scheduler.book(booking("A", 30m, kind))
    lose_mains(edit scheduler, 1h, cause)
    scheduler.run_for(1h)
    expect Logbook.news(id) == [:booked, :waiting(:no_mains), :started, :ended(:completed)]
  })
}

test "an outage drops a test that's booked during it, and only delays one that's booked after it" {
  upstest.run(keeping(2), (edit scheduler) => {
    PowerController.report(:mains_failed)
    during = scheduler.book(booking("A", 1h))
    PowerController.report(:mains_on)
    after = scheduler.book(booking("B", 1h))
    scheduler.run_for(2h)
    expect Logbook.outcome(during) == :dropped
    expect Logbook.news(after) == [:booked, :waiting(:recovering)]
    scheduler.run_for(23h)
    expect Logbook.outcome(after) == :completed
  })
}

test "an outage isn't missed because the controller was silent" {
  upstest.run(keeping(2), (edit scheduler) => {
    id = scheduler.book(booking("A"))
    for event in [Event.mains_failed, :mains_on] { PowerController.report(event) }
    PowerController.events_after.answer_next(:timed_out)
    scheduler.run_for(1h)
    expect Logbook.news(id) == [:booked, :waiting(:controller_silent), :ended(:dropped)]
  })
}

test "a test that's booked while the controller is silent counts an outage that hadn't been heard of" {
  _ = begin_timing()
  is_answered = each(true, false)
  upstest.run(defaults(2), (edit scheduler) => {
    scheduler.step()
    for event in [Event.mains_failed, :mains_on] { PowerController.report(event) }
    if not is_answered { PowerController.events_after.answer_next(:timed_out) }
    id = scheduler.book(long_booking("A"))
    scheduler.step()
    if is_answered {
      scheduler.run_for(26h)
      expect timeline(id)[1..]
        == [(0h, :waiting(:recovering)), (24h, :started), (26h, :ended(:completed))]
    } else {
      expect Logbook.news(id) == [:booked, :ended(:dropped)]
    }
  })
}

// Tests that are booked after an outage.

// The mains is lost for three hours. A minute later, a 2-hour test of A is booked, due at once.
fn book_after_losing_mains(edit scheduler: Scheduler, cause: Event = :mains_failed) -> BookingId {
  lose_mains(edit scheduler, 3h, cause)
  scheduler.run_for(1m)
  scheduler.book(long_booking("A"))
}

test "a test that's booked after an outage waits for 24 hours of float, and says why once" {
  start = begin_timing()
  upstest.run(keeping(2), (edit scheduler) => {
    id = book_after_losing_mains(edit scheduler)
    scheduler.run_for(27h)
    expect Logbook.news(id) == [:booked, :waiting(:recovering), :started, :ended(:completed)]
    expect time_of(id, :started) == start + 27h
    expect time_of(id, :ended(:completed)) == start + 29h
  })
}

test "a test that's booked after a drill doesn't wait" {
  start = begin_timing()
  upstest.run(keeping(2), (edit scheduler) => {
    id = book_after_losing_mains(edit scheduler, :drill_began)
    scheduler.run_for(3h)
    expect Logbook.news(id) == [:booked, :started, :ended(:completed)]
    expect time_of(id, :started) == start + 3h + 1m
  })
}

test "a charge isn't held after an outage, and starts a waiting test's 24 hours again" {
  start = begin_timing()
  upstest.run(keeping(2), (edit scheduler) => {
    id = book_after_losing_mains(edit scheduler)
    charge =
      scheduler.book(Booking { kind: :equalize_charge, string: "B", due: start + 5h, duration: 4h })

    scheduler.run_for(31h)
    expect time_of(charge, :started) == start + 5h
    expect time_of(charge, :ended(:completed)) == start + 9h
    expect time_of(id, :started) == start + 33h
  })
}

test "another outage drops a test that's waiting for the strings to recover" {
  start = begin_timing()
  upstest.run(keeping(2), (edit scheduler) => {
    id = book_after_losing_mains(edit scheduler)
    scheduler.run_for(6h + 59m)
    PowerController.report(:mains_failed)
    scheduler.run_for(1h)
    expect time_of(id, :ended(:dropped)) == start + 10h
    expect PowerController.commands.is_empty()
  })
}

test "recovery is only given as the reason for waiting when nothing else holds the test" {
  _ = begin_timing()
  (trouble, relief, obstacle) = each(
    (Event.drill_began, Event.mains_on, Obstacle.no_mains),
    (:unhealthy("B"), :healthy("B"), :too_few_floating),
    (:off_float("A"), :floating("A"), :string_not_floating),
  )
  upstest.run(keeping(2), (edit scheduler) => {
    id = book_after_losing_mains(edit scheduler)
    PowerController.report(trouble)
    scheduler.run_for(1h)
    expect Logbook.news(id) == [:booked, :waiting(obstacle)]
    PowerController.report(relief)
    scheduler.step()
    expect Logbook.news(id) == [:booked, :waiting(obstacle), :waiting(:recovering)]
  })
}

test "an outage that's first heard of at startup holds tests for 24 hours from then" {
  for event in [Event.mains_failed, :mains_on] { PowerController.report(event) }
  start = begin_timing()
  upstest.run(keeping(2), (edit scheduler) => {
    id = scheduler.book(booking("A"))
    scheduler.run_for(25h)
    expect time_of(id, :started) == start + 24h
  })
}

test "a string that's out of service holds tests for good, unless it's left out of the settings" {
  _ = begin_timing()
  is_listed = each(true, false)
  strings: List<Text> = if is_listed { ["A", "B", "C"] } else { ["A", "B"] }
  PowerController.report(:off_float("C"))
  upstest.run(Settings { ..keeping(1), strings }, (edit scheduler) => {
    id = book_after_losing_mains(edit scheduler)
    scheduler.run_for(50h)
    expect Logbook.news(id).last()
      == if is_listed { :waiting(:recovering) } else { :ended(:completed) }
  })
}

// What counts toward the 24 hours.

test "the 24 hours have to be unbroken" {
  upstest.run(keeping(2), (edit scheduler) => {
    id = scheduler.book(booking("A", 40h))
    lose_mains(edit scheduler, 1h)
    scheduler.run_for(20h)
    for event in [Event.off_float("C"), :floating("C")] { PowerController.report(event) }
    scheduler.run_for(20h)
    expect Logbook.outcome(id) == :dropped
  })
}

test "setting the clock forward doesn't count as time on float" with Clock = FakeClock.new() {
  upstest.run(keeping(2), (edit scheduler) => {
    id = scheduler.book(booking("A", 30h))
    lose_mains(edit scheduler, 1h)
    Clock.jump_after(1h, 48h)
    scheduler.run_for(2h)
    expect Logbook.outcome(id) == :dropped
  })
}

test "a slow controller doesn't lengthen the 24 hours of float" {
  _ = begin_timing()
  (pause, has_recovered) = each((24h - 1ms, false), (24h, true))
  upstest.run(keeping(2), (edit scheduler) => {
    id = scheduler.book(booking("A", 1h))
    for event in [Event.mains_failed, :mains_on] { PowerController.report(event) }
    step_slowly(edit scheduler)
    _ = tasks.sleep(pause)
    step_slowly(edit scheduler)
    expect Logbook.news(id) == [:booked, if has_recovered { :started } else { :ended(:dropped) }]
  })
}

test "the 24 hours after an outage only begin once the strings are reported floating" {
  start = begin_timing()
  upstest.run(keeping(2), (edit scheduler) => {
    lose_mains(edit scheduler, 1h)
    for string in ["A", "B", "C"] { PowerController.report(:recharging(string)) }
    scheduler.run_for(1m)
    id = scheduler.book(long_booking("A"))
    scheduler.run_for(5h + 59m)
    for string in ["A", "B", "C"] { PowerController.report(:floating(string)) }
    scheduler.run_for(25h)
    expect time_of(id, :waiting(:recharging)) == start + 1h + 1m
    expect time_of(id, :waiting(:recovering)) == start + 7h
    expect time_of(id, :started) == start + 31h
  })
}

test "a string that's reported floating counts for the 24 hours, though it owes recharge time" {
  start = begin_timing()
  upstest.run(keeping(2, recharge_time: 10h), (edit scheduler) => {
    _ = scheduler.book(long_booking("A"))
    scheduler.run_for(1h)
    for event in [Event.mains_failed, :mains_on] { PowerController.report(event) }
    id = scheduler.book(long_booking("B"))
    scheduler.run_for(25h)
    expect time_of(id, :waiting(:recharging)) == start + 1h
    expect time_of(id, :waiting(:recovering)) == start + 11h
    expect time_of(id, :started) == start + 25h
  })
}

test "a flat string still counts for the 24 hours after an outage" {
  start = begin_timing()
  upstest.run(keeping(2, recharge_time: 10h), (edit scheduler) => {
    lose_mains(edit scheduler, 2h, :mains_failed, ["B"])
    id = scheduler.book(long_booking("A"))
    scheduler.run_for(5h)
    PowerController.report(:exhausted("C"))
    scheduler.run_for(20h)
    expect time_of(id, :started) == start + 26h
  })
}
