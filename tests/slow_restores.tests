// When the scheduler is stopping, each string is restored however long another's restore takes.
import sim
import tasks
import upstest { ActionFailed, Booking, BookingId, Logbook, NotRestored, PowerController, Settings }
import ./helpers { keeping, long_booking, time_of }

with upstest

// Tests A with this duration and restore action, and B for two hours, until the task is canceled.
fn cancel_two_tests(canceled_at: Duration, plan_a: scope fn() -> Booking) {
  settings = Settings { ..keeping(1), poll_interval: 1s }
  expect tasks.limit_waits(canceled_at, () => upstest.run(settings, (edit scheduler) => {
    _ = scheduler.book(plan_a())
    _ = scheduler.book(long_booking("B"))
    scheduler.run_for(forever)
  })) fails NotRestored { strings: ["A"] }
}

fn expect_b_restored_by(deadline: Moment) {
  expect PowerController.states["B"] is :floating
  expect time_of(BookingId(2), :ended(:shut_down)) is some(end) and end <= deadline
}

test "a cancel during one string's slow restore has the other restored too" {
  sim.set_max_delay(0ms)
  start = Clock.now()
  (time, works, canceled_at) = each((30s, false, 90m), (8s, true, 1h + 2s))
  cancel_two_tests(canceled_at, () => Booking {
    ..long_booking("A"),
    duration: 1h,
    restore: job => {
      _ = tasks.sleep(time)
      if not works { fail ActionFailed { reason: "no answer" } }
      upstest.restore(job)
    },
  })

  expect_b_restored_by(start + canceled_at + 5s)
  expect Logbook.news(BookingId(1)).last() == :abandoned(:completed)
}

fn hanging(string: Str) -> Booking {
  Booking { ..long_booking(string), restore: _ => { _ = tasks.sleep(forever) } }
}

test "in a canceled task, a refused restore is repeated while another hangs" {
  sim.set_max_delay(0ms)
  start = Clock.now()
  PowerController.restore.answer_next(:refused("busy"))
  cancel_two_tests(1h, () => hanging("A"))
  expect_b_restored_by(start + 1h + 5s)
}

test "in a canceled task, a string that's reported floating late is waited for while another hangs" {
  sim.set_max_delay(0ms)
  start = Clock.now()
  PowerController.restore.answer_next(:done)
  _ = tasks.all(
    () => cancel_two_tests(1h, () => hanging("A")),
    () => {
      _ = tasks.sleep(1h + 500ms)
      upstest.restore(Logbook.entries[1].job)
    },
  )

  expect_b_restored_by(start + 1h + 5s)
}

test "a restore that hangs past the shutdown limit doesn't leave another string only one try" {
  sim.set_max_delay(0ms)
  start = Clock.now()
  PowerController.restore.answer_next(:refused("busy"))
  expect upstest.run(Settings { ..keeping(1), shutdown_limit: 10s }, (edit scheduler) => {
    _ = scheduler.book(hanging("A"))
    _ = scheduler.book(long_booking("B"))
    scheduler.step()
  }) fails NotRestored { strings: ["A"] }

  expect_b_restored_by(start + 1m)
}
