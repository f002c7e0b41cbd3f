import upstest { BookingId, Booking, Event, Logbook, PowerController, Scheduler }
import ./helpers { booking, keeping }

with upstest

fn fail_test(edit scheduler: Scheduler, string: Str) -> BookingId {
  id = scheduler.book(booking(string))
  scheduler.step()  // The four minutes begin once the discharge has.
  scheduler.run_for(4m)
  PowerController.report(:exhausted(string))
  scheduler.step()
  id
}

test "a test whose string is exhausted falls short, and is restored at once" {
  upstest.run(keeping(2), (edit scheduler) => {
    id = fail_test(edit scheduler, "A")
    expect Logbook.outcome(id) is some(:fell_short(lasted)) and lasted.seconds() == 240
    expect PowerController.is_all_floating()
  })
}

test "another string's exhaustion, or an earlier one, doesn't fail a test" {
  upstest.run(keeping(2), (edit scheduler) => {
    id = scheduler.book(booking("A"))
    PowerController.report(:exhausted("A"))
    scheduler.run_for(4m)
    PowerController.report(:exhausted("B"))
    scheduler.run_for(1h)
    expect Logbook.outcome(id) == :completed
  })
}

test "a string that fell short doesn't protect the load until it has passed a test" {
  upstest.run(keeping(2), (edit scheduler) => {
    _ = fail_test(edit scheduler, "A")
    PowerController.report(:healthy("A"))
    other = scheduler.book(booking("B"))
    equalize = scheduler.book(booking("A", kind: :equalize_charge))
    scheduler.run_for(1h)
    expect Logbook.outcome(equalize) == :completed
    expect Logbook.news(other) == [:booked, :waiting(:too_few_floating)]
    _ = scheduler.book(booking("A"))
    scheduler.run_for(1h)
    expect Logbook.outcome(other) == :completed
  })
}

test "a string that gave out just before a cancel or a lost answer has still fallen short" {
  upstest.run(keeping(2), (edit scheduler) => {
    id = scheduler.book(booking("A"))
    scheduler.run_for(4m)
    PowerController.report(:exhausted("A"))
    if each(true, false) {
      _ = scheduler.cancel(id)
    } else {
      PowerController.events_after.answer_next(:down)
    }

    other = scheduler.book(booking("B"))
    scheduler.run_for(1h)
    expect Logbook.news(other) == [:booked, :waiting(:too_few_floating)]
    expect Logbook.outcome(id) is some(:fell_short(_))
  })
}

test "a test with no result doesn't clear a string that fell short" {
  upstest.run(keeping(2), (edit scheduler) => {
    _ = fail_test(edit scheduler, "A")
    again = scheduler.book(booking("A"))
    scheduler.run_for(5m)
    match each(0..3) {
      0 => _ = scheduler.cancel(again)
      1 => PowerController.report(:floating("A"))
      else => for event in [Event.drill_began, :mains_on] { PowerController.report(event) }
    }

    other = scheduler.book(booking("B"))
    scheduler.run_for(1h)
    expect Logbook.outcome(again) is some(:canceled | :failed(_) | :interrupted(_))
    expect Logbook.news(other) == [:booked, :waiting(:too_few_floating)]
  })
}

test "a string that never left float doesn't pass" {
  upstest.run(keeping(2), (edit scheduler) => {
    id = scheduler.book(Booking { ..booking("A"), isolate: _ => {}, start: _ => {} })
    scheduler.run_for(1h)
    expect Logbook.outcome(id)
      == :failed("the string was found on float at the end of its discharge")
  })
}

test "a string that went back on float during its test doesn't pass, however briefly" {
  upstest.run(keeping(2), (edit scheduler) => {
    id = scheduler.book(Booking { ..booking("A"), duration: 2h })
    scheduler.run_for(1m)
    PowerController.report(:floating("A"))
    if each(true, false) { scheduler.run_for(117m) }
    PowerController.report(:off_float("A"))
    scheduler.run_for(3h)
    expect Logbook.outcome(id) == :failed("the string went back on float during its discharge")
    expect PowerController.is_all_floating()
  })
}

test "a test is only timed from when its string is heard to be off float" {
  upstest.run(keeping(2), (edit scheduler) => {
    id = scheduler.book(Booking {
      ..booking("A"),
      isolate: _ => {},
      start: _ => {},
      restore: job => PowerController.report(:floating(job.string)),
    })

    scheduler.run_for(8m)
    PowerController.report(:off_float("A"))
    scheduler.run_for(9m)
    expect Logbook.outcome(id) is none
    PowerController.report(:off_float("A"))  // Hearing it again doesn't prolong the discharge.
    scheduler.run_for(2m)
    expect Logbook.outcome(id) == :completed
  })
}
