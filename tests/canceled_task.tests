// The scheduler's task is canceled, or reaches its deadline. It then starts nothing, logs only the
// ends of its bookings, and has 5 s to restore their strings.
import tasks
import upstest {
  ActionFailed, Booking, BookingId, FakeController, Job, Kind, Logbook, NotRestored,
  PowerController, Settings,
}
import ./falling_short { is_soon_after, last_news, report_all }
import ./faults { work_through_an_outage }
import ./helpers {
  Fault, SlowLine, begin_timing, booking, defaults, expect_b_restored_by, hanging, keeping,
  long_booking, lose_mains, run_and_cancel, slow_to_restore, stuck,
}
import ./retrying { expect_no_retry_once_unstuck, get_stuck, retried }

with upstest

test "a task that reaches its deadline doesn't blame the controller for a booking that's due" {
  settings = Settings { ..keeping(2), poll_interval: 1h }
  expect run_and_cancel(30m, settings, () => [booking("A", 10m)]) fails upstest.Canceled {}
  expect Logbook.news(BookingId(1)) == [:booked, :ended(:shut_down)]
  expect PowerController.commands.is_empty()
}

test "whenever a task reaches its deadline, all that follows is the shutdown of its bookings" {
  start = begin_timing()
  deadline = each(1..45) * 1m
  settings = Settings { ..keeping(2), poll_interval: each(1m, 7m, 1h) }
  expect run_and_cancel(deadline, settings, () => {
    [booking("A"), booking("B", 5m, :equalize_charge), booking("C", 30m)]
  }) fails upstest.Canceled {}

  expect Logbook.entries.all(
    entry => entry.at < start + deadline or entry.news == :ended(:shut_down)
  )
  expect PowerController.isolate.calls.size
    == Logbook.entries.count(entry => entry.news is :started)
}

// The cancel comes during an isolate or a start action.

// Runs one booking, in a task that reaches its deadline after 10 s.
fn run_briefly(make_booking: scope fn() -> Booking) {
  expect run_and_cancel(10s, keeping(2), () => [make_booking()]) fails upstest.Canceled {}
}

// It carries out each command at once, but takes 20 s to confirm one of them.
type SlowToConfirm { command: Text }

SlowToConfirm is PowerController {
  fn isolate(self, job: Job) -> PowerController.isolate {
    answer = PowerController.isolate(job)
    if @command == "isolate A" { _ = tasks.sleep(20s) }
    answer
  }

  fn start_discharge(self, job: Job) -> PowerController.start_discharge {
    answer = PowerController.start_discharge(job)
    if @command == "discharge A" { _ = tasks.sleep(20s) }
    answer
  }

  forward events_after, start_equalize, restore
}

test "a booking is shut down if the deadline comes while the controller has its command" {
  command = each("isolate A", "discharge A")
  with PowerController = SlowToConfirm { command } { run_briefly(() => booking("A")) }
  expect Logbook.news(BookingId(1)) == [:booked, :started, :ended(:shut_down)]
  expect PowerController.commands.last_items(2) == [command, "restore A"]
  expect PowerController.is_all_floating()
}

test "a booking is shut down if its own action is cut off, whether that then returns or fails" {
  gives_command = each(true, false)
  slow_action = each("isolate", "start")
  run_briefly(() => Booking {
    ..booking("A", kind: each(Kind.all)),
    isolate: job => {
      if slow_action == "isolate" { _ = tasks.sleep(20s) }
      if gives_command { upstest.isolate(job) }
    },
    start: job => {
      if slow_action == "start" { _ = tasks.sleep(20s) }
      if gives_command { upstest.start(job) }
    },
  })

  expect Logbook.news(BookingId(1)) == [:booked, :started, :ended(:shut_down)]
  expect PowerController.commands.last() == "restore A" and PowerController.is_all_floating()
}

test "a booking is shut down if the deadline has passed before its action gives the command" {
  run_briefly(() => Booking {
    ..booking("A"),
    isolate: job => {
      _ = as_cleanup(() => tasks.sleep(11s))
      upstest.isolate(job)
    },
  })

  expect Logbook.outcome(BookingId(1)) == :shut_down
}

test "a test whose start action is cut off still falls short if its string gave out" {
  run_briefly(() => Booking {
    ..booking("A"),
    start: job => {
      upstest.start(job)
      PowerController.report(:exhausted("A"))
      _ = tasks.sleep(20s)
    },
  })

  expect Logbook.outcome(BookingId(1)) is some(:fell_short(_))
}

test "an action that outlasts the deadline and fails by itself has still failed" {
  run_briefly(() => Booking {
    ..booking("A"),
    isolate: _ => {
      _ = as_cleanup(() => tasks.sleep(11s))
      fail ActionFailed { reason: "stuck" }
    },
  })

  expect Logbook.outcome(BookingId(1)) == :failed("couldn't isolate: stuck")
}

// The strings are restored.

test "strings are restored when the task is canceled" {
  expect run_and_cancel(5m, keeping(1), () => {
    [booking("A"), booking("B"), booking("C")]
  }) fails upstest.Canceled {}

  expect PowerController.commands.size == 6 and PowerController.is_all_floating()
  expect [1, 2, 3].all(id => Logbook.outcome(BookingId(id)) == :shut_down)
}

test "a call of `cancel` in a canceled task shuts the other running bookings down too" {
  upstest.run(defaults(1), (edit scheduler) => {
    a = scheduler.book(long_booking("A"))
    b = scheduler.book(long_booking("B"))
    scheduler.run_for(1h)
    tasks.limit_waits(1ms, () => {
      _ = tasks.sleep(forever)
      expect scheduler.cancel(a)
      expect PowerController.is_all_floating()
      expect Logbook.outcome(a) == :canceled and Logbook.outcome(b) == :shut_down
    })
  })
}

test "a restore is repeated at the end, even in a canceled task" {
  for _ in 0..3 { PowerController.restore.answer_next(:refused("stuck")) }
  tasks.limit_waits(each(5m, forever), () => upstest.run(keeping(2), (edit scheduler) => {
    _ = scheduler.book(booking("A"))
    scheduler.step()
    _ = tasks.sleep(6m)
  }))

  expect PowerController.is_all_floating() and Logbook.outcome(BookingId(1)) == :shut_down
}

test "a step still returns once a canceled task has no time left for restores" {
  upstest.run(keeping(2), (edit scheduler) => {
    id = scheduler.book(booking("A"))
    scheduler.step()
    tasks.limit_waits(1s, () => {
      _ = as_cleanup(() => tasks.sleep(forever))
      scheduler.step()
    })

    scheduler.step()
    expect PowerController.is_all_floating() and Logbook.outcome(id) == :shut_down
  })
}

test "a task that's canceled at any point leaves every string on float" {
  _ = simulate(only: [], () => tasks.limit_waits(each(0..40) * 1ms, () => {
    work_through_an_outage() catch upstest.Canceled(_) {}
  }))

  expect PowerController.is_all_floating()
}

// The log has each booking's true end, and none is tried again.

test "a canceled task logs that a string fell short, even if its restore uses up all the time" {
  start = begin_timing()
  fault = each(Fault.all)
  gave_out = 1h + 30s + each(-10s, 0s, 3s)
  _ = tasks.all(
    () => {
      expect run_and_cancel(1h + 30s, keeping(2), () => {
        [stuck(long_booking("A"), 99h, fault)]
      }) fails NotRestored { strings: ["A"] }
    },
    () => report_all(start, [(gave_out, :exhausted("A"))]),
  )

  expect last_news().1 is :abandoned(:fell_short(lasted))
    and is_soon_after(lasted, max(gave_out, 1h + 30s))
}

test "a completed test's restore asks for no events, until a cancel stops a test that may fall short" {
  start = begin_timing()
  _ = tasks.all(
    () => {
      expect run_and_cancel(1h + 10s, defaults(1), () => {
        [hanging(Booking { ..booking("A"), duration: 1h }), hanging(long_booking("B"))]
      }) fails NotRestored { strings: ["A", "B"] }
    },
    () => {
      // The one request that's still to come is that of the step which ends A's test.
      _ = tasks.sleep(1h - 1ms)
      requests = PowerController.events_after.calls.size
      _ = tasks.sleep(10s)
      expect PowerController.events_after.calls.size == requests + 1
      _ = tasks.sleep(start + 1h + 12s - Clock.now())
      PowerController.report(:exhausted("B"))
    },
  )

  expect Logbook.news(BookingId(1)).last() == :abandoned(:completed)
  expect Logbook.news(BookingId(2)).last() is some(:abandoned(:fell_short(_)))
}

test "a deadline for `run_for` stops a retry that waits for its restore, even if the run goes on" {
  upstest.run(keeping(2), (edit scheduler) => {
    _ = get_stuck(edit scheduler)
    expect tasks.limit_waits(1m, () => scheduler.run_for(1h)) fails upstest.Canceled {}
    scheduler.run_for(5h)
  })

  expect_no_retry_once_unstuck()
}

test "a booking isn't tried again if its task is canceled while its restore action is running" {
  _ = begin_timing()
  expect tasks.limit_waits(1h + 1s, () => upstest.run(keeping(2), (edit scheduler) => {
    _ = scheduler.book(slow_to_restore(retried(1), 2s, works: true))
    scheduler.run_for(1h)
    lose_mains(edit scheduler, 30m, :drill_began)
  })) fails upstest.Canceled {}

  expect Logbook.news(BookingId(1)) == [:booked, :started, :ended(:interrupted(:no_mains))]
}

// Each string is restored, however long another's restore takes.

test "in a canceled task, a restore that hangs doesn't keep another string off float" {
  expect run_and_cancel(5m, keeping(1), () => {
    [hanging(booking("A")), booking("B")]
  }) fails NotRestored { strings: ["A"] }

  expect PowerController.states["B"] is :floating
}

// Runs this booking of A, which can't be restored, and a two-hour test of B, until the task is
// canceled.
fn cancel_two_tests(canceled_at: Duration, booking_of_a: scope fn() -> Booking) {
  settings = defaults(1)
  expect run_and_cancel(canceled_at, settings, () => {
    [booking_of_a(), long_booking("B")]
  }) fails NotRestored { strings: ["A"] }
}

test "a cancel during one string's slow restore has the other restored too" {
  start = begin_timing()
  (time, works, canceled_at) = each((30s, false, 90m), (8s, true, 1h + 2s))
  cancel_two_tests(canceled_at, () => {
    slow_to_restore(Booking { ..booking("A"), duration: 1h }, time, works)
  })

  expect_b_restored_by(start + canceled_at + 5s)
  expect Logbook.news(BookingId(1)).last() == :abandoned(:completed)
}

test "in a canceled task, a refused restore is repeated while another hangs" {
  start = begin_timing()
  PowerController.restore.answer_next(:refused("busy"))
  cancel_two_tests(1h, () => hanging(long_booking("A")))
  expect_b_restored_by(start + 1h + 5s)
}

test "in a canceled task, a string that's reported floating late is waited for while another hangs" {
  start = begin_timing()
  PowerController.restore.answer_next(:done)
  _ = tasks.all(
    () => cancel_two_tests(1h, () => hanging(long_booking("A"))),
    () => {
      _ = tasks.sleep(1h + 500ms)
      upstest.restore(Logbook.entries[1].job)
    },
  )

  expect_b_restored_by(start + 1h + 5s)
}

type Tenths = Int where 0 <= it <= 35

// A booking may have ended this many seconds before the cancel, or still be running.
type HeadStart = Int where 0 <= it <= 3
type Pace = takes(Tenths) | takes_30s | hangs

data Neighbor { head_start: HeadStart?, pace: Pace, works: Bool }

fn ending_before(canceled_at: Moment, string: Str, head_start: HeadStart?) -> Booking {
  duration = head_start.map(seconds => canceled_at - Clock.now() - seconds * 1s) else 2h
  Booking { ..long_booking(string), duration }
}

fn Neighbor.booking(self, string: Str, canceled_at: Moment) -> Booking {
  time = match @pace {
    :takes(tenths) => tenths * 100ms
    :takes_30s => 30s
    :hangs => forever
  }

  slow_to_restore(ending_before(canceled_at, string, @head_start), time, @works)
}

// It refuses to restore B at first, and gives no events for a while after the cancel.
type Reluctant { canceled_at: Moment, refuses_for: Duration, silent_for: Duration }

Reluctant is PowerController {
  fn events_after(self, count: Size) -> PowerController.events_after {
    if 0s <= Clock.now() - @canceled_at < @silent_for { return :down }
    PowerController.events_after(count)
  }

  fn restore(self, job: Job) -> PowerController.restore {
    if job.string == "B" and Clock.now() - @canceled_at < @refuses_for { return :refused("busy") }
    PowerController.restore(job)
  }

  forward isolate, start_discharge, start_equalize
}

// Of the 5 s, B always has more than a second in which it can be restored.
test "whatever the other restores do, a canceled task restores a string that can be" (
  a: Neighbor,
  c: Neighbor,
  head_start: HeadStart?,
  refuses_for: Tenths,
  silent_for: Tenths,
  offset: Tenths,
) with PowerController = FakeController.new(["A", "B", "C", "D"]) {
  end = begin_timing() + 10s
  canceled_at = end + offset * 100ms
  settings = Settings { strings: ["A", "B", "C", "D"], minimum_floating: 1 }
  with PowerController = Reluctant {
    canceled_at,
    refuses_for: refuses_for * 100ms,
    silent_for: silent_for * 100ms,
  } {
    run_and_cancel(canceled_at - Clock.now(), settings, () => {
      [a.booking("A", end), ending_before(end, "B", head_start), c.booking("C", end)]
    }) catch e {
      expect e is upstest.Canceled(_) or (e is NotRestored(left) and not left.strings.has("B"))
    }
  }

  expect PowerController.states["B"] is :floating
  expect Logbook.outcome(BookingId(2)) is some(:shut_down | :completed)
  expect Clock.now() <= canceled_at + 5s
}

test "in any order of tasks, a canceled task restores a string beside one that's slow" {
  (head_start, pace) = each<(HeadStart?, Pace)>((none, :hangs), (0, :takes(10)), (2, :takes(20)))
  neighbor = Neighbor { head_start, pace, works: false }
  canceled_at = Clock.now() + 10s
  with PowerController = Reluctant { canceled_at, refuses_for: 2s, silent_for: 0s } {
    simulate(only: [], () => cancel_two_tests(10s, () => neighbor.booking("A", canceled_at)))
  }

  expect PowerController.states["B"] is :floating and Logbook.outcome(BookingId(2)) == :shut_down
}

test "a request for events that hangs doesn't keep a canceled task from repeating a restore" {
  for _ in 0..4 { PowerController.restore.answer_next(:refused("busy")) }
  with PowerController = SlowLine { from: Clock.now() + 5m, request_delay: forever } {
    expect run_and_cancel(5m, keeping(2), () => { [long_booking("A")] }) fails NotRestored {
      strings: ["A"],
    }
  }

  expect PowerController.is_all_floating()
}
