// A string that gives out during its test has failed it, whatever the scheduler was doing then.
import tasks
import upstest { ActionFailed, Booking, BookingId, Logbook, PowerController, Scheduler }
import ./helpers { booking, keeping }

with upstest

type Happening =
  | step
  | minute
  | cancel
  | lost_answer
  | refused_restore
  | ignored_restore
  | trouble_elsewhere
  | exhaustion

type Happenings = List<Happening> where it.size <= 12

// Returns whether string A gave out. It can only do that while it's really discharging.
fn live_through(edit scheduler: Scheduler, id: BookingId, happenings: [Happening]) -> Bool {
  var gave_out = false
  for happening in happenings {
    match happening {
      :step => scheduler.step()
      :minute => _ = tasks.sleep(1m)
      :cancel => _ = scheduler.cancel(id)
      :lost_answer => PowerController.events_after.answer_next(:down)
      :refused_restore => PowerController.restore.answer_next(:refused("stuck"))
      :ignored_restore => PowerController.restore.answer_next(:done)
      :trouble_elsewhere => for event in [upstest.Event.unhealthy("C"), :healthy("C")] {
        PowerController.report(event)
      }
      :exhaustion => if PowerController.states["A"] is :discharging {
        PowerController.report(:exhausted("A"))
        gave_out = true
      }
    }
  }

  gave_out
}

test "a test falls short exactly if its string gave out" (happenings: Happenings) {
  is_start_confirmed = each(true, false)
  upstest.run(keeping(2), (edit scheduler) => {
    id = scheduler.book(Booking {
      ..booking("A"),
      duration: 1h,
      start: job => {
        upstest.start(job)
        if not is_start_confirmed { fail ActionFailed { reason: "no answer" } }
      },
    })

    // Otherwise a start that failed would be undone before anything could happen.
    if not is_start_confirmed { PowerController.restore.answer_next(:refused("stuck")) }
    scheduler.step()
    gave_out = live_through(edit scheduler, id, happenings)
    scheduler.run_for(2h)
    expect (Logbook.outcome(id) is some(:fell_short(_))) == gave_out

    // B can only be spared if A is still counted on.
    other = scheduler.book(booking("B"))
    scheduler.step()
    expect Logbook.news(other).has(:started) == not gave_out
  })
}

test "a shutdown doesn't hide that a string gave out" (happenings: Happenings) {
  gave_out = upstest.run(keeping(2), (edit scheduler) => {
    id = scheduler.book(Booking { ..booking("A"), duration: 1h })
    scheduler.step()
    live_through(edit scheduler, id, happenings)
  })

  expect (Logbook.outcome(BookingId(1)) is some(:fell_short(_))) == gave_out
}

test "a string that the load drains after its test was stopped hasn't fallen short" {
  upstest.run(keeping(2), (edit scheduler) => {
    id = scheduler.book(booking("A"))
    scheduler.step()
    PowerController.restore.answer_next(:done)  // It can't float until the mains is back.
    PowerController.report(each(upstest.Event.mains_failed, :drill_began))
    if each(true, false) { scheduler.step() }
    for event in [upstest.Event.exhausted("A"), :mains_on] { PowerController.report(event) }
    scheduler.run_for(5m)
    expect Logbook.outcome(id) == :interrupted(:no_mains)
  })
}

test "a string that can't be restored only falls short if it gives out within its duration" {
  (time, is_short) = each((8m, true), (12m, false))
  for _ in 0..20 { PowerController.restore.answer_next(:refused("stuck")) }
  upstest.run(keeping(2), (edit scheduler) => {
    id = scheduler.book(booking("A"))
    scheduler.step()
    if each(true, false) and not is_short { scheduler.run_for(10m) }  // It passes.
    _ = scheduler.cancel(id)
    scheduler.run_for(time)
    PowerController.report(:exhausted("A"))
    scheduler.run_for(1h)
    expect Logbook.outcome(id) is some(outcome) and (outcome is :fell_short(_)) == is_short
  })
}

test "an equalize charge never falls short" {
  upstest.run(keeping(2), (edit scheduler) => {
    id = scheduler.book(booking("A", kind: :equalize_charge))
    scheduler.step()
    PowerController.report(:exhausted("A"))
    expect scheduler.cancel(id) and Logbook.outcome(id) == :canceled
  })
}
