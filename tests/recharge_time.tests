// A string that a test may have discharged is recharging for the time that the settings give.
import clock { FakeClock }
import tasks
import upstest { ActionFailed, Booking, Event, Kind, Logbook, PowerController }
import ./helpers { begin_timing, keeping, long_booking, lose_mains, run_until, time_of }

with upstest

test "tests that are due together each wait for the last one's string to recharge" {
  start = begin_timing()
  upstest.run(keeping(2, recharge_time: 10h), (edit scheduler) => {
    ids = ["A", "B", "C"].map(string => scheduler.book(long_booking(string)))
    listings: List<(Duration, List<Text>)> = [(1h, []), (5h, ["A"]), (15h, ["B"]), (36h, [])]
    for (time, strings) in listings {
      run_until(edit scheduler, start + time)
      expect scheduler.recharging_strings() == strings
    }

    for index, id in ids { expect time_of(id, :started) == start + index * 12h }
    expect Logbook.news(ids[1])
      == [:booked, :waiting(:too_few_floating), :waiting(:recharging), :started, :ended(:completed)]
  })
}

test "only an outage, a drill or its own string going off float starts a recharge time again" {
  start = begin_timing()
  (trouble, relief, end) = each<(Event, Event, Duration)>(
    (Event.drill_began, Event.mains_on, 16h + 30m),
    (:mains_failed, :mains_on, 16h + 30m),
    (:off_float("A"), :floating("A"), 16h + 30m),
    (:recharging("A"), :floating("A"), 12h),
    (:unhealthy("A"), :healthy("A"), 12h),
    (:off_float("C"), :floating("C"), 12h),
  )
  upstest.run(keeping(2, recharge_time: 10h), (edit scheduler) => {
    _ = scheduler.book(long_booking("A"))
    next = scheduler.book(long_booking("B", kind: :equalize_charge))
    scheduler.run_for(6h)
    PowerController.report(trouble)
    scheduler.run_for(30m)
    PowerController.report(relief)
    scheduler.run_for(11h)
    expect time_of(next, :started) == start + end
  })
}

test "a drill holds the next test for a whole recharge time, unless that had run out" {
  start = begin_timing()
  (due, drill, next_start) = each((0h, 6h, 16h + 30m), (14h, 13h, 14h))
  upstest.run(keeping(2, recharge_time: 10h), (edit scheduler) => {
    _ = scheduler.book(long_booking("A"))
    next = scheduler.book(long_booking("B", due))
    scheduler.run_for(drill)
    lose_mains(edit scheduler, 30m, :drill_began)
    run_until(edit scheduler, start + 17h)
    expect time_of(next, :started) == start + next_start
  })
}

test "a canceled test owes the recharge time, and a canceled charge doesn't" {
  start = begin_timing()
  kind = each(Kind.all)
  upstest.run(keeping(2, recharge_time: 10h), (edit scheduler) => {
    first = scheduler.book(long_booking("A", kind: kind))
    charge = scheduler.book(long_booking("A", 1h, :equalize_charge))
    scheduler.run_for(30m)
    expect scheduler.cancel(first)
    is_test = kind is :capacity_test
    expect scheduler.recharging_strings().has("A") == is_test
    scheduler.run_for(11h)
    expect Logbook.news(charge).has(:waiting(:recharging)) == is_test
    expect time_of(charge, :started) == start + if is_test { 10h + 30m } else { 1h }
  })
}

type Mishap = isolate_fails | drill_during_isolate | start_fails | start_is_cut_off

test "a test that doesn't get going owes the recharge time only if its start action was tried" {
  start = begin_timing()
  (mishap, charge_start) = each(
    (Mishap.isolate_fails, 1h),
    (Mishap.drill_during_isolate, 1h),
    (Mishap.start_fails, 10h),
    (Mishap.start_is_cut_off, 10h + 10s),
  )
  upstest.run(keeping(2, recharge_time: 10h), (edit scheduler) => {
    _ = scheduler.book(Booking {
      ..long_booking("A"),
      isolate: job => {
        upstest.isolate(job)
        if mishap is :isolate_fails { fail ActionFailed { reason: "stuck" } }
        if mishap is :drill_during_isolate {
          for event in [Event.drill_began, :mains_on] { PowerController.report(event) }
        }
      },
      start: _ => {
        if mishap is :start_is_cut_off { _ = tasks.sleep(20s) }
        fail ActionFailed { reason: "no load bank" }
      },
    })

    charge = scheduler.book(long_booking("A", 1h, :equalize_charge))
    tasks.limit_waits(10s, () => scheduler.step())
    scheduler.run_for(11h)
    expect time_of(charge, :started) == start + charge_start
  })
}

test "a string that owes recharge time doesn't keep a booking going" {
  start = begin_timing()
  upstest.run(keeping(1, recharge_time: 10h), (edit scheduler) => {
    _ = scheduler.book(long_booking("A"))
    id = scheduler.book(long_booking("B", 3h))
    scheduler.run_for(4h)
    PowerController.report(:unhealthy("C"))
    scheduler.step()
    expect time_of(id, :started) == start + 3h
    expect time_of(id, :ended(:interrupted(:too_few_floating))) == start + 4h
    expect scheduler.recharging_strings() == ["A", "B"]
  })
}

test "setting the clock forward doesn't count as recharge time" with Clock = FakeClock.new() {
  upstest.run(keeping(2, recharge_time: 10h), (edit scheduler) => {
    _ = scheduler.book(long_booking("A"))
    Clock.jump_after(3h, 48h)
    scheduler.run_for(11h)
    expect scheduler.recharging_strings() == ["A"]
  })
}
