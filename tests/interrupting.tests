// A running booking is interrupted as soon as the load may need its string.
import tasks
import upstest { Booking, Event, Kind, Logbook, Obstacle, PowerController, Settings }
import ./helpers { begin_timing, booking, keeping }

with upstest

test "a running booking is interrupted when the load may need its string, however briefly" {
  (trouble, relief, danger) = each(
    (Event.mains_failed, Event.mains_on, Obstacle.no_mains),
    (:drill_began, :mains_on, :no_mains),
    (:unhealthy("B"), :healthy("B"), :too_few_floating),
    (:off_float("C"), :floating("C"), :too_few_floating),
  )
  upstest.run(keeping(2), (edit scheduler) => {
    id = scheduler.book(booking("A", kind: each(Kind.all)))
    scheduler.run_for(5m)
    PowerController.report(trouble)
    if each(true, false) { PowerController.report(relief) }
    scheduler.step()
    expect Logbook.outcome(id) == :interrupted(danger) and PowerController.is_all_floating()
  })
}

test "a booking goes on while enough other strings protect the load" {
  upstest.run(keeping(1), (edit scheduler) => {
    id = scheduler.book(booking("A"))
    scheduler.run_for(5m)
    PowerController.report(:unhealthy("B"))
    scheduler.run_for(10m)
    expect Logbook.outcome(id) == :completed
  })
}

test "an outage during isolation keeps the discharge from starting" {
  upstest.run(keeping(2), (edit scheduler) => {
    id = scheduler.book(Booking {
      ..booking("A"),
      isolate: job => {
        upstest.isolate(job)
        PowerController.report(:mains_failed)
      },
    })

    scheduler.step()
    expect PowerController.commands == ["isolate A", "restore A"]
    expect Logbook.outcome(id) == :interrupted(:no_mains)
  })
}

test "a string isn't left off float while the controller can't be heard" {
  upstest.run(keeping(2), (edit scheduler) => {
    id = scheduler.book(booking("A"))
    scheduler.run_for(5m)
    PowerController.events_after.answer_next(each(:down, :timed_out, :malformed))
    scheduler.step()
    expect Logbook.outcome(id) == :interrupted(:controller_silent)
    expect PowerController.is_all_floating()
  })
}

test "trouble during one booking's start keeps the next from isolating its string" {
  trouble = each(Event.mains_failed, :drill_began, :unhealthy("C"))
  upstest.run(keeping(1), (edit scheduler) => {
    _ = scheduler.book(Booking {
      ..booking("A"),
      start: job => {
        upstest.start(job)
        PowerController.report(trouble)
      },
    })

    next = scheduler.book(booking("B", kind: each(Kind.all)))
    scheduler.step()
    expect not PowerController.commands.has("isolate B") and not Logbook.news(next).has(:started)
  })
}

test "an outage during a restore keeps the next booking from isolating its string" {
  upstest.run(keeping(2), (edit scheduler) => {
    _ = scheduler.book(Booking {
      ..booking("A"),
      restore: job => {
        upstest.restore(job)
        PowerController.report(:mains_failed)
      },
    })

    _ = scheduler.book(booking("B", kind: :equalize_charge))
    scheduler.run_for(1h)
    expect PowerController.commands == ["isolate A", "discharge A", "restore A"]
  })
}

test "a step that hears of an outage after one restore doesn't leave other strings discharging" {
  upstest.run(keeping(1), (edit scheduler) => {
    _ = scheduler.book(Booking {
      ..booking("A"),
      restore: job => {
        upstest.restore(job)
        PowerController.report(:mains_failed)
      },
    })

    other = scheduler.book(Booking { ..booking("B"), duration: 2h })
    scheduler.step()
    _ = tasks.sleep(11m)
    scheduler.step()
    expect PowerController.is_all_floating() and Logbook.outcome(other) == :interrupted(:no_mains)
  })
}

test "every running booking is interrupted within the configured poll interval" {
  _ = begin_timing()
  is_silent = each(true, false)
  settings = Settings { ..keeping(1), poll_interval: 2s }
  upstest.run(settings, (edit scheduler) => {
    ids = ["A", "B"].map(string => scheduler.book(booking(string)))
    _ = tasks.all(
      () => scheduler.run_for(1m),
      () => {
        _ = tasks.sleep(10001ms)
        if is_silent {
          PowerController.events_after.answer_next(:down)
        } else {
          PowerController.report(:mains_failed)
        }

        _ = tasks.sleep(2s)
        expect PowerController.is_all_floating()
      },
    )

    danger = if is_silent { Obstacle.controller_silent } else { :no_mains }
    expect ids.all(id => Logbook.outcome(id) == :interrupted(danger))
  })
}
