// A controller's answer is already old when it arrives, and the scheduler mustn't take it for more.
import tasks
import upstest { Booking, Event, Logbook, PowerController, Scheduler }
import ./helpers { SlowLine, begin_timing, booking, keeping }

with upstest

// The request for events takes 4 s to reach the controller, and its answer takes 4 s to come back.
fn step_slowly(edit scheduler: Scheduler) {
  with PowerController = SlowLine { request_delay: 4s, answer_delay: 4s } { scheduler.step() }
}

test "a slow controller doesn't lengthen the 24 hours of float" {
  _ = begin_timing()
  (pause, has_recovered) = each((24h - 1ms, false), (24h, true))
  upstest.run(keeping(2), (edit scheduler) => {
    id = scheduler.book(booking("A", 1h))
    for event in [Event.mains_failed, :mains_on] { PowerController.report(event) }
    step_slowly(edit scheduler)
    _ = tasks.sleep(pause)
    step_slowly(edit scheduler)
    expect Logbook.news(id) == [:booked, if has_recovered { :started } else { :ended(:dropped) }]
  })
}

test "a test doesn't pass until its last seconds have been heard of" {
  _ = begin_timing()
  upstest.run(keeping(2), (edit scheduler) => {
    id = scheduler.book(booking("A"))
    scheduler.step()
    _ = tasks.sleep(10m - 6s)

    // The controller answers with 2 s to go, and the string gives out with 1 s to go.
    _ = tasks.all(
      () => step_slowly(edit scheduler),
      () => {
        _ = tasks.sleep(5s)
        PowerController.report(:exhausted("A"))
      },
    )

    expect Logbook.outcome(id) is none
    scheduler.step()
    expect Logbook.outcome(id) is some(:fell_short(_))
  })
}

test "a string that leaves float during a slow request is timed from the answer" {
  _ = begin_timing()
  upstest.run(keeping(2), (edit scheduler) => {
    id = scheduler.book(Booking {
      ..booking("A"),
      isolate: _ => {},
      start: _ => {},
      restore: job => PowerController.report(:floating(job.string)),
    })

    scheduler.step()
    _ = tasks.all(
      () => step_slowly(edit scheduler),
      () => {
        _ = tasks.sleep(3s)
        PowerController.report(:off_float("A"))
      },
    )

    _ = tasks.sleep(10m - 1ms)
    scheduler.step()
    expect Logbook.outcome(id) is none
    _ = tasks.sleep(1ms)
    scheduler.step()
    expect Logbook.outcome(id) == :completed
  })
}
