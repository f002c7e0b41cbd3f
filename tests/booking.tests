// The settings, and making and canceling bookings.
import tasks
import upstest { Booking, BookingId, Logbook, PowerController, Settings }
import ./helpers { booking, defaults, keeping, long_booking }

with upstest

test "settings that would be unsafe or useless are refused" {
  expect upstest.run(keeping(each(-1, 0, 3)), (edit _) => {}) fails :minimum_out_of_range
  twice = Settings { strings: ["A", "B", "A"], minimum_floating: 1 }
  expect upstest.run(twice, (edit _) => {}) fails :duplicate_string("A")
  expect upstest.run(
    Settings { ..keeping(1), poll_interval: 0s },
    (edit _) => {},
  ) fails :time_not_positive
  expect upstest.run(
    Settings { ..keeping(1), action_limit: 0s },
    (edit _) => {},
  ) fails :time_not_positive
  expect upstest.run(keeping(1, recharge_time: -1us), (edit _) => {}) fails :negative_recharge_time
}

test "a booking needs a known string and a duration, and its retries can't be negative" {
  upstest.run(keeping(2), (edit scheduler) => {
    expect scheduler.book(booking("Z")) fails :unknown_string("Z")
    expect scheduler.book(Booking { ..booking("A"), duration: each(0s, -1s) }) fails :no_duration
    expect scheduler.book(Booking { ..booking("A"), retries: -1 }) fails :negative_retries
    expect scheduler.waiting_jobs().is_empty()
  })

  expect Logbook.entries.is_empty()
}

test "a booking that's refused says why, and uses up no id" {
  upstest.run(defaults(2), (edit scheduler) => {
    var refusals = List<Text>()
    for refused in [long_booking("Z"), Booking { ..booking("A"), duration: 0s }] {
      _ = scheduler.book(refused) catch e { refusals.push("{e}") }
    }

    expect refusals == ["there's no string named Z", "a booking's duration has to be above zero"]
    expect scheduler.book(long_booking("A")) == BookingId(1)
  })
}

test "bookings wait in the order they fall due, and ties in the order they were booked" {
  upstest.run(keeping(2), (edit scheduler) => {
    now = Clock.now()
    for (string, hours) in [("A", 2), ("B", 1), ("C", 2)] {
      _ = scheduler.book(Booking { ..booking(string), due: now + hours * 1h })
    }

    expect scheduler.waiting_jobs().map(job => job.string) == ["B", "A", "C"]
  })
}

test "canceling withdraws a waiting booking, and stops a running one" {
  upstest.run(keeping(2), (edit scheduler) => {
    running = scheduler.book(booking("A"))
    waiting = scheduler.book(booking("B", 1h))
    scheduler.run_for(5m)
    for id in [running, waiting] {
      expect scheduler.cancel(id) and Logbook.outcome(id) == :canceled
      expect not scheduler.cancel(id)
    }

    scheduler.run_for(2h)
    expect PowerController.commands == ["isolate A", "discharge A", "restore A"]
  })
}

test "a booking that's only waiting to be restored keeps its result" {
  PowerController.restore.answer_next(:refused("stuck"))
  upstest.run(keeping(2), (edit scheduler) => {
    id = scheduler.book(booking("A"))
    while PowerController.restore.calls.is_empty() {
      _ = tasks.sleep(1m)
      scheduler.step()
    }

    expect not scheduler.cancel(id)
    scheduler.step()
    expect Logbook.outcome(id) == :completed
  })
}
