import clock { FakeClock }
import upstest { Event, Kind, Logbook, PowerController }
import ./helpers { booking, keeping, lose_mains }

with upstest

test "a test that falls due within 24 hours of an outage is dropped, and not run" {
  upstest.run(keeping(2), (edit scheduler) => {
    id = scheduler.book(booking("A", each(30m, 2h, 24h + 58m)))
    lose_mains(edit scheduler, 1h)
    scheduler.run_for(48h)
    expect Logbook.news(id) == [:booked, :ended(:dropped)]
    expect PowerController.commands.is_empty()
  })
}

test "tests run once the strings have floated for 24 hours, though the first breaks the float" {
  upstest.run(keeping(2), (edit scheduler) => {
    ids = ["A", "B"].map(string => scheduler.book(booking(string, 25h + 1m)))
    lose_mains(edit scheduler, 1h)
    scheduler.run_for(25h)
    expect ids.all(id => Logbook.outcome(id) == :completed)
  })
}

test "the 24 hours have to be unbroken" {
  upstest.run(keeping(2), (edit scheduler) => {
    id = scheduler.book(booking("A", 40h))
    lose_mains(edit scheduler, 1h)
    scheduler.run_for(20h)
    for event in [Event.off_float("C"), :floating("C")] { PowerController.report(event) }
    scheduler.run_for(20h)
    expect Logbook.outcome(id) == :dropped
  })
}

test "a drill only delays a test, and an outage only delays an equalize charge" {
  (cause, kind) = each((Event.drill_began, Kind.capacity_test), (:mains_failed, :equalize_charge))
  upstest.run(keeping(2), (edit scheduler) => {
    id = scheduler.book(booking("A", 30m, kind))
    lose_mains(edit scheduler, 1h, cause)
    scheduler.run_for(1h)
    expect Logbook.news(id) == [:booked, :waiting(:no_mains), :started, :ended(:completed)]
  })
}

test "an outage drops a test that's booked during it, and only delays one that's booked after it" {
  upstest.run(keeping(2), (edit scheduler) => {
    PowerController.report(:mains_failed)
    during = scheduler.book(booking("A", 1h))
    PowerController.report(:mains_on)
    after = scheduler.book(booking("B", 1h))
    scheduler.run_for(2h)
    expect Logbook.outcome(during) == :dropped
    expect Logbook.news(after) == [:booked, :waiting(:recovering)]
    scheduler.run_for(23h)
    expect Logbook.outcome(after) == :completed
  })
}

test "an outage isn't missed because the controller was silent" {
  upstest.run(keeping(2), (edit scheduler) => {
    id = scheduler.book(booking("A"))
    for event in [Event.mains_failed, :mains_on] { PowerController.report(event) }
    PowerController.events_after.answer_next(:timed_out)
    scheduler.run_for(1h)
    expect Logbook.news(id) == [:booked, :waiting(:controller_silent), :ended(:dropped)]
  })
}

test "setting the clock forward doesn't count as time on float" with Clock = FakeClock.new() {
  upstest.run(keeping(2), (edit scheduler) => {
    id = scheduler.book(booking("A", 30h))
    lose_mains(edit scheduler, 1h)
    Clock.jump_after(1h, 48h)
    scheduler.run_for(2h)
    expect Logbook.outcome(id) == :dropped
  })
}
