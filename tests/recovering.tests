// A test that's booked after an outage waits for the strings to recover.
import upstest {
  Booking, BookingId, Event, Logbook, Obstacle, PowerController, Scheduler, Settings,
}
import ./helpers { begin_timing, booking, keeping, long_booking, lose_mains, time_of }

with upstest

// The mains is lost for three hours. A minute later, a 2-hour test of A is booked, due at once.
fn book_after_losing_mains(edit scheduler: Scheduler, cause: Event = :mains_failed) -> BookingId {
  lose_mains(edit scheduler, 3h, cause)
  scheduler.run_for(1m)
  scheduler.book(long_booking("A"))
}

test "a test that's booked after an outage waits for 24 hours of float, and says why once" {
  start = begin_timing()
  upstest.run(keeping(2), (edit scheduler) => {
    id = book_after_losing_mains(edit scheduler)
    scheduler.run_for(27h)
    expect Logbook.news(id) == [:booked, :waiting(:recovering), :started, :ended(:completed)]
    expect time_of(id, :started) == start + 27h
    expect time_of(id, :ended(:completed)) == start + 29h
  })
}

test "a test that's booked after a drill doesn't wait" {
  start = begin_timing()
  upstest.run(keeping(2), (edit scheduler) => {
    id = book_after_losing_mains(edit scheduler, :drill_began)
    scheduler.run_for(3h)
    expect Logbook.news(id) == [:booked, :started, :ended(:completed)]
    expect time_of(id, :started) == start + 3h + 1m
  })
}

test "a charge isn't held after an outage, and starts a waiting test's 24 hours again" {
  start = begin_timing()
  upstest.run(keeping(2), (edit scheduler) => {
    id = book_after_losing_mains(edit scheduler)
    charge =
      scheduler.book(Booking { kind: :equalize_charge, string: "B", due: start + 5h, duration: 4h })

    scheduler.run_for(31h)
    expect time_of(charge, :started) == start + 5h
    expect time_of(charge, :ended(:completed)) == start + 9h
    expect time_of(id, :started) == start + 33h
  })
}

test "another outage drops a test that's waiting for the strings to recover" {
  start = begin_timing()
  upstest.run(keeping(2), (edit scheduler) => {
    id = book_after_losing_mains(edit scheduler)
    scheduler.run_for(6h + 59m)
    PowerController.report(:mains_failed)
    scheduler.run_for(1h)
    expect time_of(id, :ended(:dropped)) == start + 10h
    expect PowerController.commands.is_empty()
  })
}

test "recovery is only given as the reason for waiting when nothing else holds the test" {
  _ = begin_timing()
  (trouble, relief, obstacle) = each(
    (Event.drill_began, Event.mains_on, Obstacle.no_mains),
    (:unhealthy("B"), :healthy("B"), :too_few_floating),
    (:off_float("A"), :floating("A"), :string_not_floating),
  )
  upstest.run(keeping(2), (edit scheduler) => {
    id = book_after_losing_mains(edit scheduler)
    PowerController.report(trouble)
    scheduler.run_for(1h)
    expect Logbook.news(id) == [:booked, :waiting(obstacle)]
    PowerController.report(relief)
    scheduler.step()
    expect Logbook.news(id) == [:booked, :waiting(obstacle), :waiting(:recovering)]
  })
}

test "an outage that's first heard of at startup holds tests for 24 hours from then" {
  for event in [Event.mains_failed, :mains_on] { PowerController.report(event) }
  start = begin_timing()
  upstest.run(keeping(2), (edit scheduler) => {
    id = scheduler.book(booking("A"))
    scheduler.run_for(25h)
    expect time_of(id, :started) == start + 24h
  })
}

test "a string that's out of service holds tests for good, unless it's left out of the settings" {
  _ = begin_timing()
  is_listed = each(true, false)
  strings: List<Text> = if is_listed { ["A", "B", "C"] } else { ["A", "B"] }
  PowerController.report(:off_float("C"))
  upstest.run(Settings { ..keeping(1), strings }, (edit scheduler) => {
    id = book_after_losing_mains(edit scheduler)
    scheduler.run_for(50h)
    expect Logbook.news(id).last()
      == if is_listed { :waiting(:recovering) } else { :ended(:completed) }
  })
}
