// A restore is repeated until its action has succeeded, and the string has been reported on float.
import tasks
import upstest {
  Booking, BookingId, Event, Logbook, NotRestored, Outcome, PowerController, Settings,
}
import ./helpers { booking, keeping, stuck }

with upstest

test "a restore that isn't confirmed is repeated" {
  PowerController.restore.answer_next(each(:timed_out, :canceled, :malformed))
  upstest.run(keeping(2), (edit scheduler) => {
    id = scheduler.book(booking("A"))
    scheduler.run_for(15m)
    problem = "the power controller didn't confirm it"
    expect Logbook.news(id) == [:booked, :started, :restore_failed(problem), :ended(:completed)]
    expect PowerController.is_all_floating()
  })
}

test "a restore is repeated until it works, and the string isn't counted on until then" {
  for _ in 0..5 { PowerController.restore.answer_next(:refused("stuck")) }
  upstest.run(keeping(2), (edit scheduler) => {
    first = scheduler.book(booking("A"))
    next = scheduler.book(booking("B"))
    scheduler.run_for(13m)
    expect Logbook.news(first) == [:booked, :started, :restore_failed("stuck")]
    expect Logbook.news(next) == [:booked, :waiting(:too_few_floating)]
    scheduler.run_for(1h)
    expect Logbook.outcome(first) == :completed and Logbook.outcome(next) == :completed
  })
}

test "a restore that claims to have worked isn't believed while the string is reported off float" {
  PowerController.restore.answer_next(:done)
  upstest.run(keeping(2), (edit scheduler) => {
    id = scheduler.book(booking("A"))
    again = scheduler.book(booking("A"))
    while PowerController.restore.calls.is_empty() {
      _ = tasks.sleep(1m)
      scheduler.step()
    }

    expect Logbook.outcome(id) is none and not scheduler.cancel(id)
    expect scheduler.started_jobs().map(job => job.id) == [id]
    scheduler.run_for(1h)
    problem = "it hasn't been reported on float"
    expect Logbook.news(id) == [:booked, :started, :restore_failed(problem), :ended(:completed)]
    expect Logbook.outcome(again) == :completed and PowerController.is_all_floating()
  })
}

test "a string that's never reported on float again is reported as not restored" {
  settings = Settings { ..keeping(2), shutdown_limit: 10m }
  (time, outcome) = each((5m, Outcome.shut_down), (1h, Outcome.completed))
  expect upstest.run(settings, (edit scheduler) => {
    _ = scheduler.book(stuck(booking("A"), fault: :does_nothing))
    scheduler.run_for(time)
  }) fails NotRestored { strings: ["A"] }

  problem = "it hasn't been reported on float"
  expect Logbook.news(BookingId(1))
    == [:booked, :started, :restore_failed(problem), :abandoned(outcome)]
}

test "a string that takes a while to float is waited for, without repeating its restore" {
  PowerController.restore.answer_next(:done)
  _ = tasks.all(
    () => upstest.run(keeping(2), (edit scheduler) => {
      _ = scheduler.book(booking("A"))
      scheduler.step()
    }),
    () => {
      _ = tasks.sleep(50s)
      expect Logbook.outcome(BookingId(1)) is none
      PowerController.report(:floating("A"))
    },
  )

  expect PowerController.restore.calls.size == 1
  expect Logbook.news(BookingId(1)) == [:booked, :started, :ended(:shut_down)]
}

test "only the string's own latest report shows that it's been restored" {
  settings = Settings { ..keeping(2), shutdown_limit: 0s }
  expect upstest.run(settings, (edit scheduler) => {
    _ = scheduler.book(Booking {
      ..booking("A"),
      restore: _ => for event in [Event.floating("A"), :off_float("A"), :floating("B")] {
        PowerController.report(event)
      },
    })

    scheduler.step()
  }) fails NotRestored { strings: ["A"] }
}

test "a string isn't taken as restored on old news, or on no news" {
  lost_answers = each(2, 5)  // Those before the restore, or all of them.
  settings = Settings { ..keeping(2), shutdown_limit: 0s }
  expect upstest.run(settings, (edit scheduler) => {
    // The last that the scheduler hears of A before its restore is that it's floating.
    _ = scheduler.book(Booking {
      ..booking("A"),
      isolate: job => {
        upstest.isolate(job)
        for _ in 0..lost_answers { PowerController.events_after.answer_next(:down) }
      },
      restore: _ => {},
    })

    scheduler.step()
  }) fails NotRestored { strings: ["A"] }
}
