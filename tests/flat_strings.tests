// A string that's reported exhausted owes the recharge time, whatever drained it.
import upstest { ActionFailed, Booking, Event, Kind, Logbook, Outcome, PowerController }
import ./helpers { begin_timing, keeping, long_booking, lose_mains, time_of }

with upstest

test "no booking starts on a flat string, or relies on one, until it has had the recharge time" {
  flat = each<List<Text>>(["B", "C"], ["A"])
  (cause, kind) = each((Event.mains_failed, Kind.equalize_charge), (:drill_began, :capacity_test))
  start = begin_timing()
  upstest.run(keeping(2, recharge_time: 10h), (edit scheduler) => {
    id = scheduler.book(long_booking("A", 1h, kind))
    lose_mains(edit scheduler, 2h, cause, flat)
    scheduler.run_for(1h)
    expect scheduler.recharging_strings() == flat
    scheduler.run_for(10h)
    expect Logbook.news(id) == [:booked, :waiting(:no_mains), :waiting(:recharging), :started]
    expect time_of(id, :started) == start + 12h
  })
}

test "an outage holds no charge if no string gave out, there's no recharge time, or enough are left" {
  (flat, recharge_time, minimum) =
    each<(List<Text>, Duration, Int)>(([], 10h, 2), (["B", "C"], 0s, 2), (["B"], 10h, 1))
  start = begin_timing()
  upstest.run(keeping(minimum, recharge_time), (edit scheduler) => {
    id = scheduler.book(long_booking("A", 1h, :equalize_charge))
    lose_mains(edit scheduler, 2h, :mains_failed, flat)
    scheduler.step()
    expect time_of(id, :started) == start + 2h
  })
}

test "a flat string's recharge time starts again with each report, and after a drill" {
  _ = begin_timing()
  (trouble, end) = each<(Event?, Duration)>(
    (none, 11h),
    (Event.exhausted("B"), 15h),
    (Event.drill_began, 15h + 30m),
  )
  upstest.run(keeping(2, recharge_time: 10h), (edit scheduler) => {
    scheduler.run_for(1h)
    PowerController.report(:exhausted("B"))
    scheduler.run_for(4h)
    if trouble is some(event) { PowerController.report(event) }
    scheduler.run_for(30m)
    PowerController.report(:mains_on)
    scheduler.run_for(end - 5h - 31m)
    expect scheduler.recharging_strings() == ["B"]
    scheduler.run_for(1m)
    expect scheduler.recharging_strings().is_empty()
  })
}

test "a test is interrupted if a string that it relies on gives out, and owes recharge time" {
  (recharge_time, outcome, end) = each<(Duration, Outcome, Duration)>(
    (10h, :interrupted(:too_few_floating), 1h),
    (0s, :completed, 2h),
  )
  start = begin_timing()
  upstest.run(keeping(2, recharge_time), (edit scheduler) => {
    id = scheduler.book(long_booking("A"))
    scheduler.run_for(1h)
    PowerController.report(:exhausted("B"))
    scheduler.run_for(2h)
    expect time_of(id, :ended(outcome)) == start + end
  })
}

test "a string that gives out during its charge owes the recharge time from its restore" {
  start = begin_timing()
  upstest.run(keeping(2, recharge_time: 10h), (edit scheduler) => {
    id = scheduler.book(long_booking("A", kind: :equalize_charge))
    scheduler.run_for(1h)
    PowerController.report(:exhausted("A"))
    scheduler.run_for(10h + 59m)
    expect time_of(id, :ended(:completed)) == start + 2h
    expect scheduler.recharging_strings() == ["A"]
    scheduler.run_for(1m)
    expect scheduler.recharging_strings().is_empty()
  })
}

test "that time doesn't run while the booking still has the string, even if it's on float" {
  start = begin_timing()
  upstest.run(keeping(2, recharge_time: 10h), (edit scheduler) => {
    _ = scheduler.book(Booking {
      ..long_booking("A", kind: :equalize_charge),
      restore: job => {
        upstest.restore(job)
        if Clock.now() < start + 13h { fail ActionFailed { reason: "no answer" } }
      },
    })

    next = scheduler.book(long_booking("B"))
    scheduler.run_for(1h)
    PowerController.report(:exhausted("A"))
    scheduler.run_for(23h)
    expect time_of(next, :started) == start + 23h
  })
}
