// A booking's own actions, and what happens if its isolate or start action isn't carried out.
import sim
import tasks
import upstest { Booking, Kind, Logbook, PowerController, Settings }
import ./helpers { booking, keeping, slow_to_restore }

with upstest

test "a booking's own actions are kept until it runs" {
  upstest.run(keeping(2), (edit scheduler) => {
    warm_up = 20s
    _ = scheduler.book(Booking {
      ..booking("B", 1h),
      start: job => {
        _ = tasks.sleep(warm_up)
        _ = PowerController.start_equalize(job)
      },
    })

    scheduler.run_for(2h)
  })

  expect PowerController.commands == ["isolate B", "equalize B", "restore B"]
}

test "a string is restored even if isolating it may not have worked" {
  PowerController.isolate.answer_next(each(:refused("stuck"), :timed_out, :malformed))
  upstest.run(keeping(2), (edit scheduler) => {
    id = scheduler.book(booking("A"))
    scheduler.step()
    expect PowerController.commands == ["restore A"]
    expect Logbook.outcome(id) is some(:failed(_))
  })
}

test "a string is restored if its discharge is refused" {
  PowerController.start_discharge.answer_next(:refused("no load bank"))
  upstest.run(keeping(2), (edit scheduler) => {
    id = scheduler.book(booking("A"))
    scheduler.step()
    expect PowerController.commands == ["isolate A", "restore A"]
    expect Logbook.outcome(id) == :failed("couldn't start: no load bank")
  })
}

test "a discharge or a charge that isn't confirmed hasn't begun, and its string is restored" {
  kind = each(Kind.all)
  match kind {
    :capacity_test =>
      PowerController.start_discharge.answer_next(each(:timed_out, :canceled, :malformed))
    :equalize_charge =>
      PowerController.start_equalize.answer_next(each(:timed_out, :canceled, :malformed))
  }

  upstest.run(keeping(2), (edit scheduler) => {
    id = scheduler.book(booking("A", kind: kind))
    scheduler.step()
    expect PowerController.commands == ["isolate A", "restore A"]
    expect Logbook.outcome(id) == :failed("couldn't start: the power controller didn't confirm it")
  })
}

test "each action gets the configured time limit" {
  (time, is_in_time) = each((4m, true), (6m, false))
  upstest.run(Settings { ..keeping(2), action_limit: 5m }, (edit scheduler) => {
    id = scheduler.book(Booking {
      ..slow_to_restore(booking("A"), 4m, works: true),
      isolate: job => {
        upstest.isolate(job)
        _ = tasks.sleep(time)
      },
    })

    scheduler.run_for(1h)
    expect Logbook.outcome(id)
      == if is_in_time { :completed } else { :failed("couldn't isolate: it was cut short") }
  })
}

test "a string is restored if an action panics" {
  sim.allow_panics(1)
  upstest.run(keeping(2), (edit scheduler) => {
    _ = scheduler.book(Booking { ..booking("A"), start: _ => panic("a bug") })
    scheduler.step()
    expect PowerController.commands == ["isolate A", "restore A"]
  })
}

test "a string is restored if an action loops without ever waiting" {
  sim.allow_panics(1)
  upstest.run(Settings { ..keeping(2), action_limit: 300ms }, (edit scheduler) => {
    id = scheduler.book(Booking {
      ..booking("A"),
      start: job => {
        upstest.start(job)
        while job.duration > 0s {}
      },
    })

    scheduler.step()
    expect PowerController.commands == ["isolate A", "discharge A", "restore A"]
    expect Logbook.outcome(id) is some(:failed(_))
  })
}
