// When `body` returns or fails, `run` ends every booking, and restores the strings or says which it
// couldn't.
import tasks
import upstest {
  BookingId, FakeController, Logbook, NotRestored, Outcome, PowerController, Settings,
}
import ./helpers {
  begin_timing, booking, defaults, expect_b_restored_by, hanging, keeping, long_booking,
  slow_to_restore, stuck,
}

with upstest

test "a booking that's still waiting at the end is logged as shut down" {
  id = upstest.run(keeping(2), (edit scheduler) => scheduler.book(booking("A", 1h)))
  expect Logbook.news(id) == [:booked, :ended(:shut_down)]
  expect "{Logbook.entries[1]}".ends_with(
    "booking 1 (capacity test of string A): ended by the scheduler's shutdown"
  )
}

data Broken {}

test "strings are restored when the caller's code fails" {
  expect upstest.run(keeping(2), (edit scheduler) => {
    _ = scheduler.book(booking("A"))
    scheduler.step()
    fail Broken {}
  }) fails Broken {}

  expect PowerController.commands == ["isolate A", "discharge A", "restore A"]
  expect Logbook.outcome(BookingId(1)) == :shut_down
}

test "a string that can't be restored is reported, ahead of the caller's own failure" {
  settings = Settings { ..keeping(1), shutdown_limit: 10m }
  expect tasks.limit_waits(each(5m, forever), () => upstest.run(settings, (edit scheduler) => {
    _ = scheduler.book(stuck(booking("A")))
    _ = scheduler.book(booking("B"))
    scheduler.step()
    if each(true, false) { fail Broken {} }
  })) fails NotRestored { strings: ["A"] }

  expect Logbook.news(BookingId(1)).last() == :abandoned(:shut_down)
  expect PowerController.states["B"] is :floating
}

test "the strings that a shutdown gives up on are logged and named in the order they were taken" {
  start = begin_timing()
  expect upstest.run(Settings { ..defaults(1), shutdown_limit: 10m }, (edit scheduler) => {
    a = scheduler.book(stuck(long_booking("A", 10m)))
    b = scheduler.book(stuck(long_booking("B")))
    scheduler.run_for(30m)
    expect scheduler.started_jobs().map(job => job.id) == [b, a]
    scheduler.run_for(30m)
  }) fails NotRestored { strings: ["B", "A"] }

  expect "{NotRestored { strings: ["B", "A"] }}" == "couldn't restore these strings to float: B, A"
  expect Logbook.entries.last_items(2).map(entry => entry.job.string) == ["B", "A"]
  for id in [BookingId(1), BookingId(2)] {
    [_, _, failure, end] = Logbook.entries.filter(entry => entry.job.id == id)
      else panic("it was booked, started, not restored and abandoned")
    expect failure.at == start + 1h and "{failure}".ends_with("couldn't restore the string: stuck")
    expect end.at == start + 70m
    expect "{end}".ends_with(
      "ended by the scheduler's shutdown, and the string may still be off float"
    )
    expect Logbook.outcome(id) is none
  }
}

test "the shutdown doesn't wait for a recharge" {
  start = begin_timing()
  (time, outcome) = each((1h, Outcome.shut_down), (3h, Outcome.completed))
  PowerController.answer_restores_with_recharging()
  upstest.run(keeping(2), (edit scheduler) => {
    for string in ["A", "B"] { _ = scheduler.book(long_booking(string)) }
    scheduler.run_for(time)
  })

  expect Clock.now() == start + time
  expect Logbook.news(BookingId(1)) == [:booked, :started, :ended(outcome)]
}

test "a restore that hangs past the shutdown limit doesn't leave another string only one try" {
  start = begin_timing()
  PowerController.restore.answer_next(:refused("busy"))
  expect upstest.run(Settings { ..keeping(1), shutdown_limit: 10s }, (edit scheduler) => {
    _ = scheduler.book(hanging(long_booking("A")))
    _ = scheduler.book(long_booking("B"))
    scheduler.step()
  }) fails NotRestored { strings: ["A"] }

  expect_b_restored_by(start + 1m)
}

test "a shutdown logs a restored string while one restore hangs and another keeps failing"
    with PowerController = FakeController.new(["A", "B", "C", "D"]) {
  start = Clock.now()
  settings = Settings { strings: ["A", "B", "C", "D"], minimum_floating: 1, shutdown_limit: 1h }
  expect upstest.run(settings, (edit scheduler) => {
    _ = scheduler.book(hanging(long_booking("A")))
    _ = scheduler.book(long_booking("B"))
    _ = scheduler.book(slow_to_restore(long_booking("C"), 3500ms, works: false))
    scheduler.step()
  }) fails NotRestored { strings: ["A", "C"] }

  expect_b_restored_by(start + 2m + 5s)
}

// Without the pause, the round would last until A and C happened to be between turns together.
// turns.
test "a shutdown pauses its repeats to log a restored string, even if a restore is always running"
    with PowerController = FakeController.new(["A", "B", "C", "D"]) {
  start = begin_timing()
  settings = Settings { strings: ["A", "B", "C", "D"], minimum_floating: 1, shutdown_limit: 1h }
  expect upstest.run(settings, (edit scheduler) => {
    _ = scheduler.book(hanging(long_booking("A")))
    _ = scheduler.book(long_booking("B"))
    _ = scheduler.book(slow_to_restore(long_booking("C"), 45s, works: false))
    scheduler.run_for(1h)
  }) fails NotRestored { strings: ["A", "C"] }

  expect_b_restored_by(start + 1h + 2m - 1us)
}
