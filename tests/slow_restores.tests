// When the scheduler is stopping, each string is restored however long another's restore takes.
import tasks
import upstest {
  Booking, BookingId, FakeController, Job, Logbook, NotRestored, PowerController, Settings,
}
import ./helpers {
  SlowLine, begin_timing, booking, hanging, keeping, long_booking, run_and_cancel, slow_to_restore,
  time_of,
}

with upstest

// Runs this booking of A, which can't be restored, and a two-hour test of B, until the task is
// canceled.
fn cancel_two_tests(canceled_at: Duration, booking_of_a: scope fn() -> Booking) {
  settings = Settings { ..keeping(1), poll_interval: 1s }
  expect run_and_cancel(canceled_at, settings, () => {
    [booking_of_a(), long_booking("B")]
  }) fails NotRestored { strings: ["A"] }
}

fn expect_b_restored_by(deadline: Moment) {
  expect PowerController.states["B"] is :floating
  expect time_of(BookingId(2), :ended(:shut_down)) is some(end) and end <= deadline
}

test "a cancel during one string's slow restore has the other restored too" {
  start = begin_timing()
  (time, works, canceled_at) = each((30s, false, 90m), (8s, true, 1h + 2s))
  cancel_two_tests(canceled_at, () => {
    slow_to_restore(Booking { ..booking("A"), duration: 1h }, time, works)
  })

  expect_b_restored_by(start + canceled_at + 5s)
  expect Logbook.news(BookingId(1)).last() == :abandoned(:completed)
}

test "in a canceled task, a refused restore is repeated while another hangs" {
  start = begin_timing()
  PowerController.restore.answer_next(:refused("busy"))
  cancel_two_tests(1h, () => hanging(long_booking("A")))
  expect_b_restored_by(start + 1h + 5s)
}

test "in a canceled task, a string that's reported floating late is waited for while another hangs" {
  start = begin_timing()
  PowerController.restore.answer_next(:done)
  _ = tasks.all(
    () => cancel_two_tests(1h, () => hanging(long_booking("A"))),
    () => {
      _ = tasks.sleep(1h + 500ms)
      upstest.restore(Logbook.entries[1].job)
    },
  )

  expect_b_restored_by(start + 1h + 5s)
}

test "a restore that hangs past the shutdown limit doesn't leave another string only one try" {
  start = begin_timing()
  PowerController.restore.answer_next(:refused("busy"))
  expect upstest.run(Settings { ..keeping(1), shutdown_limit: 10s }, (edit scheduler) => {
    _ = scheduler.book(hanging(long_booking("A")))
    _ = scheduler.book(long_booking("B"))
    scheduler.step()
  }) fails NotRestored { strings: ["A"] }

  expect_b_restored_by(start + 1m)
}

type Tenths = Int where 0 <= it <= 35

// A booking may have ended this many seconds before the cancel, or still be running.
type HeadStart = Int where 0 <= it <= 3
type Pace = takes(Tenths) | takes_30s | hangs

data Neighbor { head_start: HeadStart?, pace: Pace, works: Bool }

fn ending_before(canceled_at: Moment, string: Str, head_start: HeadStart?) -> Booking {
  duration = head_start.map(seconds => canceled_at - Clock.now() - seconds * 1s) else 2h
  Booking { ..long_booking(string), duration }
}

fn Neighbor.booking(self, string: Str, canceled_at: Moment) -> Booking {
  time = match @pace {
    :takes(tenths) => tenths * 100ms
    :takes_30s => 30s
    :hangs => forever
  }

  slow_to_restore(ending_before(canceled_at, string, @head_start), time, @works)
}

// It refuses to restore B at first, and gives no events for a while after the cancel.
type Reluctant { canceled_at: Moment, refuses_for: Duration, silent_for: Duration }

Reluctant is PowerController {
  fn events_after(self, count: Size) -> PowerController.events_after {
    if 0s <= Clock.now() - @canceled_at < @silent_for { return :down }
    PowerController.events_after(count)
  }

  fn restore(self, job: Job) -> PowerController.restore {
    if job.string == "B" and Clock.now() - @canceled_at < @refuses_for { return :refused("busy") }
    PowerController.restore(job)
  }

  forward isolate, start_discharge, start_equalize
}

// Of the 5 s, B always has more than a second in which it can be restored.
test "whatever the other restores do, a canceled task restores a string that can be" (
  a: Neighbor,
  c: Neighbor,
  head_start: HeadStart?,
  refuses_for: Tenths,
  silent_for: Tenths,
  offset: Tenths,
) with PowerController = FakeController.new(["A", "B", "C", "D"]) {
  end = begin_timing() + 10s
  canceled_at = end + offset * 100ms
  settings = Settings { strings: ["A", "B", "C", "D"], minimum_floating: 1 }
  with PowerController = Reluctant {
    canceled_at,
    refuses_for: refuses_for * 100ms,
    silent_for: silent_for * 100ms,
  } {
    run_and_cancel(canceled_at - Clock.now(), settings, () => {
      [a.booking("A", end), ending_before(end, "B", head_start), c.booking("C", end)]
    }) catch e {
      expect e is upstest.Canceled(_) or (e is NotRestored(left) and not left.strings.has("B"))
    }
  }

  expect PowerController.states["B"] is :floating
  expect Logbook.outcome(BookingId(2)) is some(:shut_down | :completed)
  expect Clock.now() <= canceled_at + 5s
}

test "in any order of tasks, a canceled task restores a string beside one that's slow" {
  (head_start, pace) = each<(HeadStart?, Pace)>((none, :hangs), (0, :takes(10)), (2, :takes(20)))
  neighbor = Neighbor { head_start, pace, works: false }
  canceled_at = Clock.now() + 10s
  with PowerController = Reluctant { canceled_at, refuses_for: 2s, silent_for: 0s } {
    simulate(only: [], () => cancel_two_tests(10s, () => neighbor.booking("A", canceled_at)))
  }

  expect PowerController.states["B"] is :floating and Logbook.outcome(BookingId(2)) == :shut_down
}

test "a shutdown logs a restored string, even if one or another restore is always running"
    with PowerController = FakeController.new(["A", "B", "C", "D"]) {
  start = Clock.now()
  settings = Settings { strings: ["A", "B", "C", "D"], minimum_floating: 1, shutdown_limit: 1h }
  expect upstest.run(settings, (edit scheduler) => {
    _ = scheduler.book(hanging(long_booking("A")))
    _ = scheduler.book(long_booking("B"))
    _ = scheduler.book(slow_to_restore(long_booking("C"), 3500ms, works: false))
    scheduler.step()
  }) fails NotRestored { strings: ["A", "C"] }

  expect_b_restored_by(start + 2m + 5s)
}

test "a request for events that hangs doesn't keep a canceled task from repeating a restore" {
  for _ in 0..4 { PowerController.restore.answer_next(:refused("busy")) }
  with PowerController = SlowLine { from: Clock.now() + 5m, request_delay: forever } {
    expect run_and_cancel(5m, keeping(2), () => { [long_booking("A")] }) fails NotRestored {
      strings: ["A"],
    }
  }

  expect PowerController.is_all_floating()
}
