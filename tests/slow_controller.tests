// A controller's answer is already old when it arrives, and the scheduler mustn't take it for more.
import tasks
import upstest { Event, Logbook, PowerController }
import ./helpers { begin_timing, booking, keeping, step_slowly }

with upstest

test "a slow controller doesn't lengthen the 24 hours of float" {
  _ = begin_timing()
  (pause, has_recovered) = each((24h - 1ms, false), (24h, true))
  upstest.run(keeping(2), (edit scheduler) => {
    id = scheduler.book(booking("A", 1h))
    for event in [Event.mains_failed, :mains_on] { PowerController.report(event) }
    step_slowly(edit scheduler)
    _ = tasks.sleep(pause)
    step_slowly(edit scheduler)
    expect Logbook.news(id) == [:booked, if has_recovered { :started } else { :ended(:dropped) }]
  })
}
