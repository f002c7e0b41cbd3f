// No booking starts on a string that's recharging, or relies on one.
import clock { FakeClock }
import tasks
import upstest {
  ActionFailed, Booking, Event, Kind, Logbook, Obstacle, Outcome, PowerController, Settings,
}
import ./helpers {
  begin_timing, booking, defaults, keeping, long_booking, lose_mains, run_until, time_of, timeline,
}

with upstest

// The controller reports a string as back on the float charger, but not yet full.

test "a test ends once its string is recharging, and the next waits until that's full" {
  start = begin_timing()
  (recharge_time, next_start) = each((0h, 12h), (4h, 12h), (14h, 16h))
  PowerController.answer_restores_with_recharging()
  upstest.run(keeping(2, recharge_time), (edit scheduler) => {
    a = scheduler.book(long_booking("A"))
    b = scheduler.book(long_booking("B"))
    scheduler.run_for(12h)
    expect Logbook.news(a) == [:booked, :started, :ended(:completed)]
    expect time_of(a, :ended(:completed)) == start + 2h
    expect PowerController.commands == ["isolate A", "discharge A", "restore A"]
    PowerController.report(:floating("A"))
    scheduler.run_for(5h)
    expect time_of(b, :started) == start + next_start
  })
}

test "a booking is interrupted if a string that it relies on is recharging, however briefly" {
  upstest.run(keeping(2), (edit scheduler) => {
    id = scheduler.book(booking("A", kind: each(Kind.all)))
    scheduler.run_for(5m)
    PowerController.report(:recharging("B"))
    if each(true, false) { PowerController.report(:floating("B")) }
    scheduler.step()
    expect Logbook.outcome(id) == :interrupted(:too_few_floating)
  })
}

test "recharging is only given as the reason for waiting if being full would be enough" {
  (events, obstacle) = each(
    ([Event.recharging("A")].list(), Obstacle.recharging),
    ([:recharging("B")], :recharging),
    ([:off_float("B"), :recharging("B")], :recharging),
    ([:recharging("B"), :off_float("B")], :too_few_floating),
    ([:recharging("B"), :unhealthy("B")], :too_few_floating),
    ([:recharging("A"), :unhealthy("C")], :too_few_floating),
    ([:recharging("B"), :off_float("A")], :string_not_floating),
    ([:recharging("A"), :drill_began], :no_mains),
  )
  for event in events { PowerController.report(event) }
  upstest.run(keeping(2), (edit scheduler) => {
    id = scheduler.book(booking("A", kind: each(Kind.all)))
    scheduler.run_for(1h)
    expect Logbook.news(id) == [:booked, :waiting(obstacle)]
  })
}

test "the recharging strings are listed in the order of the settings, by their latest reports" {
  upstest.run(Settings { ..keeping(1), strings: ["C", "A", "B"] }, (edit scheduler) => {
    expect scheduler.recharging_strings().is_empty()
    for string in ["A", "B", "C", "Z"] { PowerController.report(:recharging(string)) }
    scheduler.step()
    expect scheduler.recharging_strings() == ["C", "A", "B"]
    PowerController.report(each(Event.floating("A"), :off_float("A")))
    scheduler.step()
    expect scheduler.recharging_strings() == ["C", "B"]
  })
}

// A string that a test may have discharged owes the recharge time.

test "tests that are due together each wait for the last one's string to recharge" {
  start = begin_timing()
  upstest.run(keeping(2, recharge_time: 10h), (edit scheduler) => {
    ids = ["A", "B", "C"].map(string => scheduler.book(long_booking(string)))
    listings: List<(Duration, List<Text>)> = [(1h, []), (5h, ["A"]), (15h, ["B"]), (36h, [])]
    for (time, strings) in listings {
      run_until(edit scheduler, start + time)
      expect scheduler.recharging_strings() == strings
    }

    for index, id in ids { expect time_of(id, :started) == start + index * 12h }
    expect Logbook.news(ids[1])
      == [:booked, :waiting(:too_few_floating), :waiting(:recharging), :started, :ended(:completed)]
  })
}

test "only an outage, a drill, or its string's leaving float or giving out, restarts a recharge time" {
  start = begin_timing()
  (trouble, relief, end) = each<(Event, Event, Duration)>(
    (Event.drill_began, Event.mains_on, 16h + 30m),
    (:mains_failed, :mains_on, 16h + 30m),
    (:off_float("A"), :floating("A"), 16h + 30m),
    (:exhausted("A"), :floating("A"), 16h),
    (:recharging("A"), :floating("A"), 12h),
    (:unhealthy("A"), :healthy("A"), 12h),
    (:off_float("C"), :floating("C"), 12h),
  )
  upstest.run(keeping(2, recharge_time: 10h), (edit scheduler) => {
    _ = scheduler.book(long_booking("A"))
    next = scheduler.book(long_booking("B", kind: :equalize_charge))
    scheduler.run_for(6h)
    PowerController.report(trouble)
    scheduler.run_for(30m)
    PowerController.report(relief)
    scheduler.run_for(11h)
    expect time_of(next, :started) == start + end
  })
}

test "a drill holds the next test for a whole recharge time, unless that had run out" {
  start = begin_timing()
  (due, drill, next_start) = each((0h, 6h, 16h + 30m), (14h, 13h, 14h))
  upstest.run(keeping(2, recharge_time: 10h), (edit scheduler) => {
    _ = scheduler.book(long_booking("A"))
    next = scheduler.book(long_booking("B", due))
    scheduler.run_for(drill)
    lose_mains(edit scheduler, 30m, :drill_began)
    run_until(edit scheduler, start + 17h)
    expect time_of(next, :started) == start + next_start
  })
}

test "a canceled test owes the recharge time, and a canceled charge doesn't" {
  start = begin_timing()
  kind = each(Kind.all)
  upstest.run(keeping(2, recharge_time: 10h), (edit scheduler) => {
    first = scheduler.book(long_booking("A", kind: kind))
    charge = scheduler.book(long_booking("A", 1h, :equalize_charge))
    scheduler.run_for(30m)
    expect scheduler.cancel(first)
    is_test = kind is :capacity_test
    expect scheduler.recharging_strings().has("A") == is_test
    scheduler.run_for(11h)
    expect Logbook.news(charge).has(:waiting(:recharging)) == is_test
    expect time_of(charge, :started) == start + if is_test { 10h + 30m } else { 1h }
  })
}

type Mishap = isolate_fails | drill_during_isolate | start_fails | start_is_cut_off

test "a test that doesn't get going owes the recharge time only if its start action was tried" {
  start = begin_timing()
  (mishap, charge_start) = each(
    (Mishap.isolate_fails, 1h),
    (Mishap.drill_during_isolate, 1h),
    (Mishap.start_fails, 10h),
    (Mishap.start_is_cut_off, 10h + 10s),
  )
  upstest.run(keeping(2, recharge_time: 10h), (edit scheduler) => {
    _ = scheduler.book(Booking {
      ..long_booking("A"),
      isolate: job => {
        upstest.isolate(job)
        if mishap is :isolate_fails { fail ActionFailed { reason: "stuck" } }
        if mishap is :drill_during_isolate {
          for event in [Event.drill_began, :mains_on] { PowerController.report(event) }
        }
      },
      start: _ => {
        if mishap is :start_is_cut_off { _ = tasks.sleep(20s) }
        fail ActionFailed { reason: "no load bank" }
      },
    })

    charge = scheduler.book(long_booking("A", 1h, :equalize_charge))
    tasks.limit_waits(10s, () => scheduler.step())
    scheduler.run_for(11h)
    expect time_of(charge, :started) == start + charge_start
  })
}

test "a string that owes recharge time doesn't keep a booking going" {
  start = begin_timing()
  upstest.run(keeping(1, recharge_time: 10h), (edit scheduler) => {
    _ = scheduler.book(long_booking("A"))
    id = scheduler.book(long_booking("B", 3h))
    scheduler.run_for(4h)
    PowerController.report(:unhealthy("C"))
    scheduler.step()
    expect time_of(id, :started) == start + 3h
    expect time_of(id, :ended(:interrupted(:too_few_floating))) == start + 4h
    expect scheduler.recharging_strings() == ["A", "B"]
  })
}

test "setting the clock forward doesn't count as recharge time" with Clock = FakeClock.new() {
  upstest.run(keeping(2, recharge_time: 10h), (edit scheduler) => {
    _ = scheduler.book(long_booking("A"))
    Clock.jump_after(3h, 48h)
    scheduler.run_for(11h)
    expect scheduler.recharging_strings() == ["A"]
  })
}

// A string that's reported exhausted owes the recharge time, whatever drained it.

test "no booking starts on a flat string, or relies on one, until it has had the recharge time" {
  flat = each<List<Text>>(["B", "C"], ["A"])
  (cause, kind) = each((Event.mains_failed, Kind.equalize_charge), (:drill_began, :capacity_test))
  start = begin_timing()
  upstest.run(keeping(2, recharge_time: 10h), (edit scheduler) => {
    id = scheduler.book(long_booking("A", 1h, kind))
    lose_mains(edit scheduler, 2h, cause, flat)
    scheduler.run_for(1h)
    expect scheduler.recharging_strings() == flat
    scheduler.run_for(10h)
    expect Logbook.news(id) == [:booked, :waiting(:no_mains), :waiting(:recharging), :started]
    expect time_of(id, :started) == start + 12h
  })
}

test "an outage holds no charge if no string gave out, there's no recharge time, or enough are left" {
  (flat, recharge_time, minimum) =
    each<(List<Text>, Duration, Int)>(([], 10h, 2), (["B", "C"], 0s, 2), (["B"], 10h, 1))
  start = begin_timing()
  upstest.run(keeping(minimum, recharge_time), (edit scheduler) => {
    id = scheduler.book(long_booking("A", 1h, :equalize_charge))
    lose_mains(edit scheduler, 2h, :mains_failed, flat)
    scheduler.step()
    expect time_of(id, :started) == start + 2h
  })
}

test "a flat string's recharge time starts again with each report, and after a drill" {
  _ = begin_timing()
  (trouble, end) = each<(Event?, Duration)>(
    (none, 11h),
    (Event.exhausted("B"), 15h),
    (Event.drill_began, 15h + 30m),
  )
  upstest.run(keeping(2, recharge_time: 10h), (edit scheduler) => {
    scheduler.run_for(1h)
    PowerController.report(:exhausted("B"))
    scheduler.run_for(4h)
    if trouble is some(event) { PowerController.report(event) }
    scheduler.run_for(30m)
    PowerController.report(:mains_on)
    scheduler.run_for(end - 5h - 31m)
    expect scheduler.recharging_strings() == ["B"]
    scheduler.run_for(1m)
    expect scheduler.recharging_strings().is_empty()
  })
}

test "a test is interrupted if a string that it relies on gives out, and owes recharge time" {
  (recharge_time, outcome, end) = each<(Duration, Outcome, Duration)>(
    (10h, :interrupted(:too_few_floating), 1h),
    (0s, :completed, 2h),
  )
  start = begin_timing()
  upstest.run(keeping(2, recharge_time), (edit scheduler) => {
    id = scheduler.book(long_booking("A"))
    scheduler.run_for(1h)
    PowerController.report(:exhausted("B"))
    scheduler.run_for(2h)
    expect time_of(id, :ended(outcome)) == start + end
  })
}

test "a string that gives out during its charge owes the recharge time from its restore" {
  start = begin_timing()
  upstest.run(keeping(2, recharge_time: 10h), (edit scheduler) => {
    id = scheduler.book(long_booking("A", kind: :equalize_charge))
    scheduler.run_for(1h)
    PowerController.report(:exhausted("A"))
    scheduler.run_for(10h + 59m)
    expect time_of(id, :ended(:completed)) == start + 2h
    expect scheduler.recharging_strings() == ["A"]
    scheduler.run_for(1m)
    expect scheduler.recharging_strings().is_empty()
  })
}

test "a flat string's recharge time doesn't run while a booking has it, even if it's on float" {
  start = begin_timing()
  upstest.run(keeping(2, recharge_time: 10h), (edit scheduler) => {
    _ = scheduler.book(Booking {
      ..long_booking("A", kind: :equalize_charge),
      restore: job => {
        upstest.restore(job)
        if Clock.now() < start + 13h { fail ActionFailed { reason: "no answer" } }
      },
    })

    next = scheduler.book(long_booking("B"))
    scheduler.run_for(1h)
    PowerController.report(:exhausted("A"))
    scheduler.run_for(23h)
    expect time_of(next, :started) == start + 23h
  })
}

test "a report of exhaustion that's first heard at startup counts, however old it is" {
  _ = begin_timing()
  PowerController.report(:exhausted("B"))
  _ = tasks.sleep(48h)
  upstest.run(Settings { ..defaults(2), recharge_time: 10h }, (edit scheduler) => {
    id = scheduler.book(long_booking("A"))
    scheduler.run_for(12h)
    expect timeline(id)[1..]
      == [(0h, :waiting(:recharging)), (10h, :started), (12h, :ended(:completed))]
  })
}
