import sim
import tasks
import upstest { Booking, BookingId, Logbook, PowerController }
import ./helpers { booking, keeping }

with upstest

test "a string is restored even if isolating it may not have worked" {
  PowerController.isolate.answer_next(each(:refused("stuck"), :timed_out, :malformed))
  upstest.run(keeping(2), (edit scheduler) => {
    id = scheduler.book(booking("A"))
    scheduler.step()
    expect PowerController.commands == ["restore A"]
    expect Logbook.outcome(id) is some(:failed(_))
  })
}

test "a string is restored if its discharge is refused" {
  PowerController.start_discharge.answer_next(:refused("no load bank"))
  upstest.run(keeping(2), (edit scheduler) => {
    id = scheduler.book(booking("A"))
    scheduler.step()
    expect PowerController.commands == ["isolate A", "restore A"]
    expect Logbook.outcome(id) == :failed("couldn't start: no load bank")
  })
}

test "a string is restored if an action panics" {
  sim.allow_panics(1)
  upstest.run(keeping(2), (edit scheduler) => {
    _ = scheduler.book(Booking { ..booking("A"), start: _ => panic("a bug") })
    scheduler.step()
    expect PowerController.commands == ["isolate A", "restore A"]
  })
}

data Broken {}

test "strings are restored when the caller's code fails" {
  expect upstest.run(keeping(2), (edit scheduler) => {
    _ = scheduler.book(booking("A"))
    scheduler.step()
    fail Broken {}
  }) fails Broken {}

  expect PowerController.commands == ["isolate A", "discharge A", "restore A"]
  expect Logbook.outcome(BookingId(1)) == :shut_down
}

test "strings are restored when the task is canceled" {
  expect tasks.limit_waits(5m, () => upstest.run(keeping(1), (edit scheduler) => {
    for string in ["A", "B", "C"] { _ = scheduler.book(booking(string)) }
    scheduler.run_for(forever)
  })) fails upstest.Canceled {}

  expect PowerController.commands.size == 6 and PowerController.is_all_floating()
  expect [1, 2, 3].all(id => Logbook.outcome(BookingId(id)) == :shut_down)
}
