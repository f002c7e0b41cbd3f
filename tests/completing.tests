// A test or a charge only completes if its string is off float for its whole duration.
import tasks
import upstest { Booking, Event, Kind, Logbook, Outcome, PowerController }
import ./helpers { begin_timing, booking, keeping, long_booking, step_slowly, time_of }

with upstest

test "a string that never left float doesn't pass" {
  upstest.run(keeping(2), (edit scheduler) => {
    id = scheduler.book(Booking { ..booking("A"), isolate: _ => {}, start: _ => {} })
    scheduler.run_for(1h)
    expect Logbook.outcome(id)
      == :failed("the string was found on float at the end of its discharge")
  })
}

test "a string that went back on float during its test doesn't pass, however briefly" {
  upstest.run(keeping(2), (edit scheduler) => {
    id = scheduler.book(Booking { ..booking("A"), duration: 2h })
    scheduler.run_for(1m)
    PowerController.report(:floating("A"))
    if each(true, false) { scheduler.run_for(117m) }
    PowerController.report(:off_float("A"))
    scheduler.run_for(3h)
    expect Logbook.outcome(id) == :failed("the string went back on float during its discharge")
    expect PowerController.is_all_floating()
  })
}

test "a test is only timed from when its string is heard to be off float" {
  upstest.run(keeping(2), (edit scheduler) => {
    id = scheduler.book(Booking {
      ..booking("A"),
      isolate: _ => {},
      start: _ => {},
      restore: job => PowerController.report(:floating(job.string)),
    })

    scheduler.run_for(8m)
    PowerController.report(:off_float("A"))
    scheduler.run_for(9m)
    expect Logbook.outcome(id) is none
    PowerController.report(:off_float("A"))  // Hearing it again doesn't prolong the discharge.
    scheduler.run_for(2m)
    expect Logbook.outcome(id) == :completed
  })
}

fn charge_of_a() -> Booking {
  Booking { ..booking("A", kind: :equalize_charge), duration: 4h }
}

test "a charge whose string goes back on float fails at once, and frees the next booking" {
  start = begin_timing()
  upstest.run(keeping(2), (edit scheduler) => {
    charge = scheduler.book(charge_of_a())
    next = scheduler.book(booking("B"))
    scheduler.run_for(1m)
    PowerController.report(:floating("A"))
    scheduler.run_for(5h)
    failure = Outcome.failed("the string went back on float during its charge")
    expect Logbook.outcome(charge) == failure
    expect time_of(charge, :ended(failure)) == start + 1m
    expect time_of(next, :started) == start + 1m
    expect PowerController.commands[..4] == ["isolate A", "equalize A", "restore A", "isolate B"]
  })
}

test "a charge is timed from when its string leaves float, and fails if it never does" {
  start = begin_timing()
  (leaves_float, outcome, end) = each(
    (false, Outcome.failed("the string was found on float at the end of its charge"), 4h),
    (true, Outcome.completed, 4h + 30m),
  )
  upstest.run(keeping(2), (edit scheduler) => {
    charge = scheduler.book(Booking { ..charge_of_a(), isolate: _ => {}, start: _ => {} })
    scheduler.run_for(30m)
    if leaves_float { PowerController.report(:off_float("A")) }
    scheduler.run_for(5h)
    expect Logbook.outcome(charge) == outcome
    expect time_of(charge, :ended(outcome)) == start + end
  })
}

// What the string does for a minute, and whether the scheduler takes a step at the end of that.
data Minute { is_off_float: Bool, has_step: Bool }

type Minutes = List<Minute> where it.size <= 12

test "no booking completes unless its string was off float for its whole duration" (
  kind: Kind,
  minutes: Minutes,
) {
  upstest.run(keeping(2), (edit scheduler) => {
    id = scheduler.book(Booking {
      ..booking("A", kind: kind),
      duration: 2m,
      isolate: _ => {},
      start: _ => {},
    })

    scheduler.step()
    var minutes_off_float = 0
    for minute in minutes {
      PowerController.report(if minute.is_off_float { :off_float("A") } else { :floating("A") })
      minutes_off_float = if minute.is_off_float { minutes_off_float + 1 } else { 0 }
      _ = tasks.sleep(1m)
      if minute.has_step { scheduler.step() }
      if Logbook.outcome(id) == :completed {
        expect minutes_off_float >= 2
        return
      }
    }
  })
}

// A report that the booking's own string is recharging.

test "a booking fails at once if its own string is reported recharging" {
  start = begin_timing()
  (kind, work) = each((Kind.capacity_test, "discharge"), (Kind.equalize_charge, "charge"))
  upstest.run(keeping(2), (edit scheduler) => {
    id = scheduler.book(long_booking("A", kind: kind))
    scheduler.run_for(30m)
    PowerController.report(:recharging("A"))
    scheduler.run_for(3h)
    failure = Outcome.failed("the string went back on float during its {work}")
    expect time_of(id, :ended(failure)) == start + 30m
    expect PowerController.commands.last() == "restore A"
  })
}

test "a booking isn't begun if its string is reported recharging during its isolate action" {
  (kind, work) = each((Kind.capacity_test, "discharge"), (Kind.equalize_charge, "charge"))
  reports = each(
    [Event.recharging("A")].list(),
    [:recharging("A"), :floating("A")],
    [:off_float("A"), :recharging("A")],
  )
  upstest.run(keeping(2, recharge_time: 10h), (edit scheduler) => {
    id = scheduler.book(Booking {
      ..long_booking("A", kind: kind),
      isolate: job => {
        for report in reports { PowerController.report(report) }
        upstest.isolate(job)
      },
    })

    scheduler.step()
    failure = Outcome.failed("the string was reported recharging before its {work} had begun")
    expect Logbook.news(id) == [:booked, :started, :ended(failure)]
    expect PowerController.commands == ["isolate A", "restore A"]
    expect scheduler.recharging_strings().is_empty()
  })
}

test "a booking fails at once if its string is reported recharging before it has left float" {
  start = begin_timing()
  (kind, work) = each((Kind.capacity_test, "discharge"), (Kind.equalize_charge, "charge"))
  upstest.run(keeping(2), (edit scheduler) => {
    id = scheduler.book(Booking {
      ..long_booking("A", kind: kind),
      isolate: _ => {},
      start: _ => {},
    })

    scheduler.run_for(30m)
    PowerController.report(:recharging("A"))
    if each(true, false) { PowerController.report(:off_float("A")) }
    scheduler.run_for(3h)
    failure = Outcome.failed("the string was reported recharging before its {work} had begun")
    expect time_of(id, :ended(failure)) == start + 30m
  })
}

test "neither a report of floating nor another string's recharge fails a booking as it isolates" {
  report = each(Event.floating("A"), :recharging("B"))
  upstest.run(keeping(1), (edit scheduler) => {
    id = scheduler.book(Booking {
      ..booking("A"),
      isolate: job => {
        PowerController.report(report)
        upstest.isolate(job)
      },
    })

    scheduler.run_for(1h)
    expect Logbook.outcome(id) == :completed
  })
}

// A controller's answer is already old when it arrives, and mustn't be taken for more.

test "a test doesn't pass until its last seconds have been heard of" {
  _ = begin_timing()
  upstest.run(keeping(2), (edit scheduler) => {
    id = scheduler.book(booking("A"))
    scheduler.step()
    _ = tasks.sleep(10m - 6s)

    // The controller answers with 2 s to go, and the string gives out with 1 s to go.
    _ = tasks.all(
      () => step_slowly(edit scheduler),
      () => {
        _ = tasks.sleep(5s)
        PowerController.report(:exhausted("A"))
      },
    )

    expect Logbook.outcome(id) is none
    scheduler.step()
    expect Logbook.outcome(id) is some(:fell_short(_))
  })
}

test "a string that leaves float during a slow request is timed from the answer" {
  _ = begin_timing()
  upstest.run(keeping(2), (edit scheduler) => {
    id = scheduler.book(Booking {
      ..booking("A"),
      isolate: _ => {},
      start: _ => {},
      restore: job => PowerController.report(:floating(job.string)),
    })

    scheduler.step()
    _ = tasks.all(
      () => step_slowly(edit scheduler),
      () => {
        _ = tasks.sleep(3s)
        PowerController.report(:off_float("A"))
      },
    )

    _ = tasks.sleep(10m - 1ms)
    scheduler.step()
    expect Logbook.outcome(id) is none
    _ = tasks.sleep(1ms)
    scheduler.step()
    expect Logbook.outcome(id) == :completed
  })
}
