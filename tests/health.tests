// A string that fell short isn't counted on until it has passed a test at least as long.
import upstest { Booking, Event, Logbook, PowerController, Scheduler }
import ./helpers { begin_timing, booking, fail_test, keeping, time_of }

with upstest

test "a string that fell short doesn't protect the load until it has passed a test" {
  upstest.run(keeping(2), (edit scheduler) => {
    _ = fail_test(edit scheduler, "A")
    PowerController.report(:healthy("A"))
    other = scheduler.book(booking("B"))
    equalize = scheduler.book(booking("A", kind: :equalize_charge))
    scheduler.run_for(1h)
    expect Logbook.outcome(equalize) == :completed
    expect Logbook.news(other) == [:booked, :waiting(:too_few_floating)]
    _ = scheduler.book(booking("A"))
    scheduler.run_for(1h)
    expect Logbook.outcome(other) == :completed
  })
}

test "a test with no result doesn't clear a string that fell short" {
  upstest.run(keeping(2), (edit scheduler) => {
    _ = fail_test(edit scheduler, "A")
    again = scheduler.book(booking("A"))
    scheduler.run_for(5m)
    match each(0..3) {
      0 => _ = scheduler.cancel(again)
      1 => PowerController.report(:floating("A"))
      else => for event in [Event.drill_began, :mains_on] { PowerController.report(event) }
    }

    other = scheduler.book(booking("B"))
    scheduler.run_for(1h)
    expect Logbook.outcome(again) is some(:canceled | :failed(_) | :interrupted(_))
    expect Logbook.news(other) == [:booked, :waiting(:too_few_floating)]
  })
}

// Tests A, which either lasts or gives out at once.
fn test_a(edit scheduler: Scheduler, duration: Duration, passes: Bool) {
  id = scheduler.book(Booking { ..booking("A"), duration })
  scheduler.step()
  if not passes { PowerController.report(:exhausted("A")) }
  while Logbook.outcome(id) is none { scheduler.run_for(1m) }
  expect Logbook.outcome(id).map(outcome => outcome.name)
    == if passes { "completed" } else { "fell_short" }
}

// B can only be spared if A is counted on.
fn is_a_counted_on(edit scheduler: Scheduler) -> Bool {
  id = scheduler.book(booking("B"))
  scheduler.step()
  expect scheduler.cancel(id)
  Logbook.news(id).has(:started)
}

test "a one-second pass is completed, but doesn't make up for failing an 8-hour test" {
  start = begin_timing()
  upstest.run(keeping(2), (edit scheduler) => {
    _ = scheduler.book(Booking { ..booking("A"), duration: 8h })
    scheduler.run_for(1h)
    PowerController.report(:exhausted("A"))
    scheduler.run_for(1h)
    short = scheduler.book(Booking { ..booking("A"), duration: 1s })
    other = scheduler.book(Booking { ..booking("B"), duration: 2h })
    scheduler.run_for(1h)
    expect Logbook.outcome(short) == :completed
    expect Logbook.news(other) == [:booked, :waiting(:too_few_floating)]

    long = scheduler.book(Booking { ..booking("A"), duration: 8h })
    scheduler.run_for(9h)
    expect time_of(long, :ended(:completed)) == start + 11h
    expect time_of(other, :started) == start + 11h
  })
}

test "a pass has to be as long as the longest test that was failed since the string was cleared" {
  upstest.run(keeping(2), (edit scheduler) => {
    for duration in [8h, 2h] { test_a(edit scheduler, duration, passes: false) }
    for duration in [2h, 7h + 59m, 8h] {
      test_a(edit scheduler, duration, passes: true)
      expect is_a_counted_on(edit scheduler) == (duration == 8h)
    }

    for passes in [false, true] {
      test_a(edit scheduler, 1h, passes)
      expect is_a_counted_on(edit scheduler) == passes
    }
  })
}

type Minutes = Int where 1 <= it <= 4

data Result { minutes: Minutes, passes: Bool }

type Results = List<Result> where it.size <= 10

fn has_made_up_for_every_failure(results: [Result]) -> Bool {
  for index, result in results {
    is_made_up_for =
      results[index..].any(retest => retest.passes and retest.minutes >= result.minutes)
    if not is_made_up_for { return false }
  }

  true
}

test "a string is counted on exactly if each failure was followed by a pass at least as long" (
  results: Results,
) {
  upstest.run(keeping(2), (edit scheduler) => {
    for index, result in results {
      test_a(edit scheduler, result.minutes * 1m, result.passes)
      expect is_a_counted_on(edit scheduler) == has_made_up_for_every_failure(results[..=index])
    }
  })
}
