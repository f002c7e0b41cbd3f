// A booking that's interrupted with a retry left goes back to waiting.
import upstest {
  Booking, BookingId, Event, Job, Kind, Logbook, Outcome, PowerController, Scheduler,
}
import ./helpers { begin_timing, keeping, long_booking, lose_mains, stuck, timeline }

with upstest

// A two-hour booking of A that's due now.
pub fn retried(retries: Int, kind: Kind = :capacity_test) -> Booking {
  Booking { ..long_booking("A", kind: kind), retries }
}

fn count_starts(id: BookingId) -> Int { Logbook.news(id).count(news => news is :started) }

test "a test that a drill interrupts waits under its own id, and is then run again in full" {
  _ = begin_timing()
  upstest.run(keeping(2), (edit scheduler) => {
    id = scheduler.book(retried(1))
    jobs = scheduler.waiting_jobs()
    scheduler.run_for(1h)
    PowerController.report(:drill_began)
    scheduler.run_for(15m)
    expect scheduler.waiting_jobs() == jobs and scheduler.started_jobs().is_empty()
    scheduler.run_for(15m)
    PowerController.report(:mains_on)
    scheduler.run_for(5h)
    expect timeline(id) == [
      (0h, :booked),
      (0h, :started),
      (1h, :retrying(:no_mains)),
      (1h, :waiting(:no_mains)),
      (90m, :started),
      (210m, :ended(:completed)),
    ]
  })

  one_try: List<Text> = ["isolate A", "discharge A", "restore A"]
  expect PowerController.commands == one_try + one_try
  expect "{Logbook.entries[2]}".ends_with(
    "booking 1 (capacity test of string A): will be tried again, after it was interrupted: the mains isn't on"
  )
}

test "a booking has no retries unless they're set" {
  _ = begin_timing()
  upstest.run(keeping(2), (edit scheduler) => {
    id = scheduler.book(long_booking("A"))
    scheduler.run_for(1h)
    lose_mains(edit scheduler, 30m, :drill_began)
    scheduler.run_for(5h)
    expect timeline(id) == [(0h, :booked), (0h, :started), (1h, :ended(:interrupted(:no_mains)))]
  })
}

test "each try runs the booking's own actions" {
  upstest.run(keeping(2), (edit scheduler) => {
    _ = scheduler.book(Booking {
      ..retried(1),
      isolate: job => for _ in 0..2 {
        upstest.isolate(job) catch _ {}
      },
      start: job => upstest.start(Job { ..job, kind: :equalize_charge }),
      restore: job => for _ in 0..2 { upstest.restore(job) },
    })

    scheduler.run_for(1h)
    lose_mains(edit scheduler, 30m, :drill_began)
    scheduler.run_for(5h)
  })

  one_try: List<Text> = ["isolate A", "isolate A", "equalize A", "restore A", "restore A"]
  expect PowerController.commands == one_try + one_try
}

test "each interruption uses up a retry, and the reasons for waiting are logged afresh" {
  _ = begin_timing()
  retries = each(1, 2, Int.max_value())
  upstest.run(keeping(2), (edit scheduler) => {
    id = scheduler.book(retried(retries))
    scheduler.run_for(1h)
    lose_mains(edit scheduler, 30m, :drill_began)
    scheduler.run_for(30m)
    lose_mains(edit scheduler, 30m, :drill_began)
    scheduler.run_for(5h)
    expect timeline(id)[2..5]
      == [(1h, :retrying(:no_mains)), (1h, :waiting(:no_mains)), (90m, :started)]
    if retries == 1 {
      expect timeline(id)[5..] == [(2h, :ended(:interrupted(:no_mains)))]
    } else {
      expect timeline(id)[5..] == [
        (2h, :retrying(:no_mains)),
        (2h, :waiting(:no_mains)),
        (150m, :started),
        (270m, :ended(:completed)),
      ]
    }
  })
}

test "a test that a lost answer interrupts waits for its string to recharge" {
  _ = begin_timing()
  upstest.run(keeping(2, recharge_time: 10h), (edit scheduler) => {
    id = scheduler.book(Booking { ..retried(1), duration: 8h })
    scheduler.run_for(7h + 59m)
    PowerController.events_after.answer_next(:down)
    scheduler.run_for(20h)
    expect timeline(id)[2..] == [
      (7h + 59m, :retrying(:controller_silent)),
      (7h + 59m, :waiting(:recharging)),
      (17h + 59m, :started),
      (25h + 59m, :ended(:completed)),
    ]
  })
}

test "a booking that's tried again keeps its place among ties" {
  _ = begin_timing()
  upstest.run(keeping(2), (edit scheduler) => {
    id = scheduler.book(retried(1))
    charge = scheduler.book(long_booking("B", kind: :equalize_charge))
    scheduler.run_for(1h)
    lose_mains(edit scheduler, 30m, :drill_began)
    scheduler.run_for(5h)
    expect timeline(id).has((90m, :started)) and timeline(charge).has((210m, :started))
  })
}

test "a booking that's tried again stays behind those that it had overtaken" {
  _ = begin_timing()
  PowerController.report(:off_float("B"))
  upstest.run(keeping(1), (edit scheduler) => {
    tied_before = scheduler.book(long_booking("B"))
    id = scheduler.book(retried(1))
    tied_after = scheduler.book(long_booking("B"))
    earlier = scheduler.book(long_booking("B", -1h))
    scheduler.run_for(1h)
    lose_mains(edit scheduler, 30m, :drill_began)
    expect scheduler.waiting_jobs().map(job => job.id) == [earlier, tied_before, id, tied_after]
  })
}

test "a charge that's waiting to be tried again starts once it can, or is canceled or shut down" {
  _ = begin_timing()
  outcome = each(Outcome.completed, :canceled, :shut_down)
  upstest.run(keeping(2), (edit scheduler) => {
    id = scheduler.book(retried(1, :equalize_charge))
    scheduler.run_for(1h)
    PowerController.report(:unhealthy("C"))
    scheduler.run_for(30m)
    if outcome is :shut_down { return }
    if outcome is :canceled { expect scheduler.cancel(id) }
    scheduler.run_for(30m)
    PowerController.report(:healthy("C"))
    scheduler.run_for(5h)
  })

  entries = timeline(BookingId(1))
  expect entries[2..4] == [(1h, :retrying(:too_few_floating)), (1h, :waiting(:too_few_floating))]
  if outcome is :completed {
    expect entries[4..] == [(2h, :started), (4h, :ended(:completed))]
  } else {
    expect entries[4..] == [(90m, :ended(outcome))]
  }
}

test "no other outcome is retried" {
  cause = each("start fails", "canceled", "exhausted", "interrupted and exhausted")
  if cause == "start fails" {
    PowerController.start_discharge.answer_next(:refused("no load bank"))
  }

  upstest.run(keeping(2), (edit scheduler) => {
    id = scheduler.book(retried(3))
    scheduler.run_for(1h)
    if cause == "canceled" { expect scheduler.cancel(id) }
    if cause == "interrupted and exhausted" { PowerController.report(:unhealthy("C")) }
    if cause.ends_with("exhausted") { PowerController.report(:exhausted("A")) }
    PowerController.report(:healthy("C"))
    scheduler.run_for(5h)
    expect count_starts(id) == 1
    match cause {
      "start fails" => expect Logbook.outcome(id) == :failed("couldn't start: no load bank")
      "canceled" => expect Logbook.outcome(id) == :canceled
      else => expect Logbook.outcome(id) is some(:fell_short(_))
    }
  })
}

test "a test whose string is reported recharging during its isolate action isn't tried again" {
  upstest.run(keeping(2), (edit scheduler) => {
    id = scheduler.book(Booking {
      ..retried(1),
      isolate: job => {
        PowerController.report(:recharging("A"))
        upstest.isolate(job)
      },
    })

    scheduler.run_for(5h)
    expect PowerController.commands == ["isolate A", "restore A"]
    expect Logbook.outcome(id) is some(:failed(_))
  })
}

test "a restore that's reported as recharging doesn't fail the retry" {
  _ = begin_timing()
  PowerController.answer_restores_with_recharging()
  upstest.run(keeping(2), (edit scheduler) => {
    id = scheduler.book(retried(1))
    scheduler.run_for(1h)
    lose_mains(edit scheduler, 30m, :drill_began)
    scheduler.run_for(30m)
    PowerController.report(:floating("A"))
    scheduler.run_for(5h)
    expect timeline(id)[4..]
      == [(90m, :waiting(:recharging)), (2h, :started), (4h, :ended(:completed))]
  })
}

test "after a real outage, a charge is tried again, but a test is dropped" {
  kind = each(Kind.all)
  upstest.run(keeping(2), (edit scheduler) => {
    id = scheduler.book(retried(3, kind))
    scheduler.run_for(1h)
    for event in [Event.mains_failed, :mains_on] { PowerController.report(event) }
    scheduler.run_for(30h)
    expect Logbook.news(id)[..3] == [:booked, :started, :retrying(:no_mains)]
    match kind {
      :capacity_test => expect Logbook.news(id)[3..] == [:ended(:dropped)]
      :equalize_charge => expect Logbook.news(id)[3..] == [:started, :ended(:completed)]
    }
  })
}

// Books a test that a drill interrupts from 1:00 to 1:10, and whose restore fails until 1:30.
// Returns at 1:20.
pub fn get_stuck(edit scheduler: Scheduler, retries: Int = 1) -> BookingId {
  _ = begin_timing()
  id = scheduler.book(stuck(retried(retries), works_after: 90m))
  scheduler.run_for(1h)
  lose_mains(edit scheduler, 10m, :drill_began)
  scheduler.run_for(10m)
  id
}

pub fn expect_no_retry_once_unstuck() {
  expect timeline(BookingId(1))[2..]
    == [(1h, :restore_failed("stuck")), (90m, :ended(:interrupted(:no_mains)))]
  expect PowerController.commands == ["isolate A", "discharge A", "restore A"]
}

test "a booking isn't tried again until its string has been restored" {
  upstest.run(keeping(2), (edit scheduler) => {
    id = get_stuck(edit scheduler)
    scheduler.run_for(9m)
    expect scheduler.started_jobs().map(job => job.id) == [id]
      and scheduler.waiting_jobs().is_empty()
    scheduler.run_for(5h)
    expect timeline(id)[2..] == [
      (1h, :restore_failed("stuck")),
      (90m, :retrying(:no_mains)),
      (90m, :started),
      (210m, :ended(:completed)),
    ]
  })
}

test "a cancel between an interruption and its restore succeeds if it stops a retry" {
  retries = each(0, 1)
  upstest.run(keeping(2), (edit scheduler) => {
    id = get_stuck(edit scheduler, retries)
    expect scheduler.cancel(id) == (retries == 1)
    expect not scheduler.cancel(id)
    scheduler.run_for(5h)
  })

  expect_no_retry_once_unstuck()
}

test "a shutdown between an interruption and its restore stops the retry" {
  _ = upstest.run(keeping(2), (edit scheduler) => get_stuck(edit scheduler))
  expect_no_retry_once_unstuck()
}
