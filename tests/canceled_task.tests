// A canceled task starts nothing, and logs only the ends of its bookings.
import tasks
import upstest { ActionFailed, Booking, BookingId, Job, Kind, Logbook, PowerController, Settings }
import ./helpers { begin_timing, booking, keeping, run_and_cancel }

with upstest

test "a task that reaches its deadline doesn't blame the controller for a booking that's due" {
  settings = Settings { ..keeping(2), poll_interval: 1h }
  expect run_and_cancel(30m, settings, () => [booking("A", 10m)]) fails upstest.Canceled {}
  expect Logbook.news(BookingId(1)) == [:booked, :ended(:shut_down)]
  expect PowerController.commands.is_empty()
}

test "whenever a task reaches its deadline, all that follows is the shutdown of its bookings" {
  start = begin_timing()
  deadline = each(1..45) * 1m
  settings = Settings { ..keeping(2), poll_interval: each(1m, 7m, 1h) }
  expect run_and_cancel(deadline, settings, () => {
    [booking("A"), booking("B", 5m, :equalize_charge), booking("C", 30m)]
  }) fails upstest.Canceled {}

  expect Logbook.entries.all(
    entry => entry.at < start + deadline or entry.news == :ended(:shut_down)
  )
  expect PowerController.isolate.calls.size
    == Logbook.entries.count(entry => entry.news is :started)
}

// Runs one booking, in a task that reaches its deadline after 10 s.
fn run_briefly(make_booking: scope fn() -> Booking) {
  expect run_and_cancel(10s, keeping(2), () => [make_booking()]) fails upstest.Canceled {}
}

// It carries out each command at once, but takes 20 s to confirm one of them.
type SlowToConfirm { command: Text }

SlowToConfirm is PowerController {
  fn isolate(self, job: Job) -> PowerController.isolate {
    answer = PowerController.isolate(job)
    if @command == "isolate A" { _ = tasks.sleep(20s) }
    answer
  }

  fn start_discharge(self, job: Job) -> PowerController.start_discharge {
    answer = PowerController.start_discharge(job)
    if @command == "discharge A" { _ = tasks.sleep(20s) }
    answer
  }

  forward events_after, start_equalize, restore
}

test "a booking is shut down if the deadline comes while the controller has its command" {
  command = each("isolate A", "discharge A")
  with PowerController = SlowToConfirm { command } { run_briefly(() => booking("A")) }
  expect Logbook.news(BookingId(1)) == [:booked, :started, :ended(:shut_down)]
  expect PowerController.commands.last_items(2) == [command, "restore A"]
  expect PowerController.is_all_floating()
}

test "a booking is shut down if its own action is cut off, whether that then returns or fails" {
  gives_command = each(true, false)
  slow_action = each("isolate", "start")
  run_briefly(() => Booking {
    ..booking("A", kind: each(Kind.all)),
    isolate: job => {
      if slow_action == "isolate" { _ = tasks.sleep(20s) }
      if gives_command { upstest.isolate(job) }
    },
    start: job => {
      if slow_action == "start" { _ = tasks.sleep(20s) }
      if gives_command { upstest.start(job) }
    },
  })

  expect Logbook.news(BookingId(1)) == [:booked, :started, :ended(:shut_down)]
  expect PowerController.commands.last() == "restore A" and PowerController.is_all_floating()
}

test "a booking is shut down if the deadline has passed before its action gives the command" {
  run_briefly(() => Booking {
    ..booking("A"),
    isolate: job => {
      _ = as_cleanup(() => tasks.sleep(11s))
      upstest.isolate(job)
    },
  })

  expect Logbook.outcome(BookingId(1)) == :shut_down
}

test "a test whose start action is cut off still falls short if its string gave out" {
  run_briefly(() => Booking {
    ..booking("A"),
    start: job => {
      upstest.start(job)
      PowerController.report(:exhausted("A"))
      _ = tasks.sleep(20s)
    },
  })

  expect Logbook.outcome(BookingId(1)) is some(:fell_short(_))
}

test "an action that outlasts the deadline and fails by itself has still failed" {
  run_briefly(() => Booking {
    ..booking("A"),
    isolate: _ => {
      _ = as_cleanup(() => tasks.sleep(11s))
      fail ActionFailed { reason: "stuck" }
    },
  })

  expect Logbook.outcome(BookingId(1)) == :failed("couldn't isolate: stuck")
}
