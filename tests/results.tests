import upstest { BookingId, Event, Logbook, PowerController, Scheduler }
import ./helpers { booking, keeping }

with upstest

fn fail_test(edit scheduler: Scheduler, string: Str) -> BookingId {
  id = scheduler.book(booking(string))
  scheduler.step()  // The four minutes begin once the discharge has.
  scheduler.run_for(4m)
  PowerController.report(:exhausted(string))
  scheduler.step()
  id
}

test "a test whose string is exhausted falls short, and is restored at once" {
  upstest.run(keeping(2), (edit scheduler) => {
    id = fail_test(edit scheduler, "A")
    expect Logbook.outcome(id) is some(:fell_short(lasted)) and lasted.seconds() == 240
    expect PowerController.is_all_floating()
  })
}

test "another string's exhaustion, or an earlier one, doesn't fail a test" {
  upstest.run(keeping(2), (edit scheduler) => {
    id = scheduler.book(booking("A"))
    PowerController.report(:exhausted("A"))
    scheduler.run_for(4m)
    PowerController.report(:exhausted("B"))
    scheduler.run_for(1h)
    expect Logbook.outcome(id) == :completed
  })
}

test "a string that fell short doesn't protect the load until it has passed a test" {
  upstest.run(keeping(2), (edit scheduler) => {
    _ = fail_test(edit scheduler, "A")
    PowerController.report(:healthy("A"))
    other = scheduler.book(booking("B"))
    equalize = scheduler.book(booking("A", kind: :equalize_charge))
    scheduler.run_for(1h)
    expect Logbook.outcome(equalize) == :completed
    expect Logbook.news(other) == [:booked, :waiting(:too_few_floating)]
    _ = scheduler.book(booking("A"))
    scheduler.run_for(1h)
    expect Logbook.outcome(other) == :completed
  })
}

test "a string that gave out just before a cancel or a lost answer has still fallen short" {
  upstest.run(keeping(2), (edit scheduler) => {
    id = scheduler.book(booking("A"))
    scheduler.run_for(4m)
    PowerController.report(:exhausted("A"))
    if each(true, false) {
      _ = scheduler.cancel(id)
    } else {
      PowerController.events_after.answer_next(:down)
    }

    other = scheduler.book(booking("B"))
    scheduler.run_for(1h)
    expect Logbook.news(other) == [:booked, :waiting(:too_few_floating)]
    expect Logbook.outcome(id) is some(:fell_short(_))
  })
}

test "a test with no result doesn't clear a string that fell short" {
  upstest.run(keeping(2), (edit scheduler) => {
    _ = fail_test(edit scheduler, "A")
    again = scheduler.book(booking("A"))
    scheduler.run_for(5m)
    match each(0..3) {
      0 => _ = scheduler.cancel(again)
      1 => PowerController.report(:floating("A"))
      else => for event in [Event.drill_began, :mains_on] { PowerController.report(event) }
    }

    other = scheduler.book(booking("B"))
    scheduler.run_for(1h)
    expect Logbook.outcome(again) is some(:canceled | :failed(_) | :interrupted(_))
    expect Logbook.news(other) == [:booked, :waiting(:too_few_floating)]
  })
}
