// An equalize charge is timed as a test is.
import tasks
import upstest { Booking, Kind, Logbook, Outcome, PowerController }
import ./helpers { begin_timing, booking, keeping, time_of }

with upstest

fn charge_of_a() -> Booking {
  Booking { ..booking("A", kind: :equalize_charge), duration: 4h }
}

test "a charge whose string goes back on float fails at once, and frees the next booking" {
  start = begin_timing()
  upstest.run(keeping(2), (edit scheduler) => {
    charge = scheduler.book(charge_of_a())
    next = scheduler.book(booking("B"))
    scheduler.run_for(1m)
    PowerController.report(:floating("A"))
    scheduler.run_for(5h)
    failure = Outcome.failed("the string went back on float during its charge")
    expect Logbook.outcome(charge) == failure
    expect time_of(charge, :ended(failure)) == start + 1m
    expect time_of(next, :started) == start + 1m
    expect PowerController.commands[..4] == ["isolate A", "equalize A", "restore A", "isolate B"]
  })
}

test "a charge is timed from when its string leaves float, and fails if it never does" {
  start = begin_timing()
  (leaves_float, outcome, end) = each(
    (false, Outcome.failed("the string was found on float at the end of its charge"), 4h),
    (true, Outcome.completed, 4h + 30m),
  )
  upstest.run(keeping(2), (edit scheduler) => {
    charge = scheduler.book(Booking { ..charge_of_a(), isolate: _ => {}, start: _ => {} })
    scheduler.run_for(30m)
    if leaves_float { PowerController.report(:off_float("A")) }
    scheduler.run_for(5h)
    expect Logbook.outcome(charge) == outcome
    expect time_of(charge, :ended(outcome)) == start + end
  })
}

// What the string does for a minute, and whether the scheduler takes a step at the end of that.
data Minute { is_off_float: Bool, has_step: Bool }

type Minutes = List<Minute> where it.size <= 12

test "no booking completes unless its string was off float for its whole duration" (
  kind: Kind,
  minutes: Minutes,
) {
  upstest.run(keeping(2), (edit scheduler) => {
    id = scheduler.book(Booking {
      ..booking("A", kind: kind),
      duration: 2m,
      isolate: _ => {},
      start: _ => {},
    })

    scheduler.step()
    var minutes_off_float = 0
    for minute in minutes {
      PowerController.report(if minute.is_off_float { :off_float("A") } else { :floating("A") })
      minutes_off_float = if minute.is_off_float { minutes_off_float + 1 } else { 0 }
      _ = tasks.sleep(1m)
      if minute.has_step { scheduler.step() }
      if Logbook.outcome(id) == :completed {
        expect minutes_off_float >= 2
        return
      }
    }
  })
}
