// The controller reports a string as back on the float charger, but not yet full.
import upstest { BookingId, Event, Kind, Logbook, Obstacle, Outcome, PowerController, Settings }
import ./helpers { begin_timing, booking, keeping, long_booking, time_of }

with upstest

test "a test ends once its string is recharging, and the next waits until that's full" {
  start = begin_timing()
  (recharge_time, next_start) = each((0h, 12h), (4h, 12h), (14h, 16h))
  PowerController.answer_restores_with_recharging()
  upstest.run(keeping(2, recharge_time), (edit scheduler) => {
    a = scheduler.book(long_booking("A"))
    b = scheduler.book(long_booking("B"))
    scheduler.run_for(12h)
    expect Logbook.news(a) == [:booked, :started, :ended(:completed)]
    expect time_of(a, :ended(:completed)) == start + 2h
    expect PowerController.commands == ["isolate A", "discharge A", "restore A"]
    PowerController.report(:floating("A"))
    scheduler.run_for(5h)
    expect time_of(b, :started) == start + next_start
  })
}

test "the shutdown doesn't wait for a recharge" {
  start = begin_timing()
  (time, outcome) = each((1h, Outcome.shut_down), (3h, Outcome.completed))
  PowerController.answer_restores_with_recharging()
  upstest.run(keeping(2), (edit scheduler) => {
    for string in ["A", "B"] { _ = scheduler.book(long_booking(string)) }
    scheduler.run_for(time)
  })

  expect Clock.now() == start + time
  expect Logbook.news(BookingId(1)) == [:booked, :started, :ended(outcome)]
}

test "a booking is interrupted if a string that it relies on is recharging, however briefly" {
  upstest.run(keeping(2), (edit scheduler) => {
    id = scheduler.book(booking("A", kind: each(Kind.all)))
    scheduler.run_for(5m)
    PowerController.report(:recharging("B"))
    if each(true, false) { PowerController.report(:floating("B")) }
    scheduler.step()
    expect Logbook.outcome(id) == :interrupted(:too_few_floating)
  })
}

test "recharging is only given as the reason for waiting if being full would be enough" {
  (events, obstacle) = each(
    ([Event.recharging("A")].list(), Obstacle.recharging),
    ([:recharging("B")], :recharging),
    ([:off_float("B"), :recharging("B")], :recharging),
    ([:recharging("B"), :off_float("B")], :too_few_floating),
    ([:recharging("B"), :unhealthy("B")], :too_few_floating),
    ([:recharging("A"), :unhealthy("C")], :too_few_floating),
    ([:recharging("B"), :off_float("A")], :string_not_floating),
    ([:recharging("A"), :drill_began], :no_mains),
  )
  for event in events { PowerController.report(event) }
  upstest.run(keeping(2), (edit scheduler) => {
    id = scheduler.book(booking("A", kind: each(Kind.all)))
    scheduler.run_for(1h)
    expect Logbook.news(id) == [:booked, :waiting(obstacle)]
  })
}

test "the recharging strings are listed in the order of the settings, by their latest reports" {
  upstest.run(Settings { ..keeping(1), strings: ["C", "A", "B"] }, (edit scheduler) => {
    expect scheduler.recharging_strings().is_empty()
    for string in ["A", "B", "C", "Z"] { PowerController.report(:recharging(string)) }
    scheduler.step()
    expect scheduler.recharging_strings() == ["C", "A", "B"]
    PowerController.report(each(Event.floating("A"), :off_float("A")))
    scheduler.step()
    expect scheduler.recharging_strings() == ["C", "B"]
  })
}
