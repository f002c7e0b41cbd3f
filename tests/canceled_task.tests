// A canceled task starts nothing, and logs only the ends of its bookings.
import sim
import tasks
import upstest { BookingId, Kind, Logbook, PowerController, Settings }
import ./helpers { booking, keeping }

with upstest

data Plan { string: Text, due_in: Duration, kind: Kind = :capacity_test }

fn run_until(deadline: Duration, poll_interval: Duration, plans: [Plan]) {
  settings = Settings { ..keeping(2), poll_interval }
  expect tasks.limit_waits(deadline, () => upstest.run(settings, (edit scheduler) => {
    for plan in plans {
      _ = scheduler.book(booking(plan.string, plan.due_in, plan.kind))
    }

    scheduler.run_for(forever)
  })) fails upstest.Canceled {}
}

test "a task that reaches its deadline doesn't blame the controller for a booking that's due" {
  run_until(30m, poll_interval: 1h, plans: [Plan { string: "A", due_in: 10m }])
  expect Logbook.news(BookingId(1)) == [:booked, :ended(:shut_down)]
  expect PowerController.commands.is_empty()
}

test "whenever a task reaches its deadline, all that follows is the shutdown of its bookings" {
  sim.set_max_delay(0ms)
  start = Clock.now()
  deadline = each(1..45) * 1m
  run_until(deadline, poll_interval: each(1m, 7m, 1h), plans: [
    Plan { string: "A", due_in: 0s },
    Plan { string: "B", due_in: 5m, kind: :equalize_charge },
    Plan { string: "C", due_in: 30m },
  ])

  expect Logbook.entries.all(
    entry => entry.at < start + deadline or entry.news == :ended(:shut_down)
  )
  expect PowerController.isolate.calls.size
    == Logbook.entries.count(entry => entry.news is :started)
}
