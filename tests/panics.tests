// The caller's code or a provider panics. The program outlives that, since `run` is called in a
// unit of work.
import sim
import tasks
import upstest { Booking, BookingId, Job, Logbook, News, Outcome, PowerController, Scheduler }
import ./helpers { booking, keeping, stuck }

with upstest

// A's test and B's charge are running, and C's test is waiting.
fn start_work(edit scheduler: Scheduler) {
  _ = scheduler.book(booking("A"))
  _ = scheduler.book(booking("B", kind: :equalize_charge))
  _ = scheduler.book(booking("C"))
  scheduler.run_for(5m)
}

fn panic_after(work: concurrent fn(edit Scheduler) fails upstest.BookingError | upstest.Canceled) {
  sim.allow_panics(1)
  expect tasks.isolated(() => upstest.run(keeping(1), (edit scheduler) => {
    work(edit scheduler)
    panic("a bug in the body")
  })) fails tasks.StopReport { .. }
}

test "a panic in the body restores every string, and ends every booking once" {
  panic_after(start_work)
  expect PowerController.is_all_floating() and PowerController.restore.calls.size == 2
  for id in [1, 2] {
    expect Logbook.news(BookingId(id)) == [:booked, :started, :ended(:shut_down)]
  }

  expect Logbook.news(BookingId(3)) == [:booked, :waiting(:too_few_floating), :ended(:shut_down)]
}

test "a report of recharging confirms a restore after a panic, even one that was already heard" {
  PowerController.answer_restores_with_recharging()
  is_already_heard = each(true, false)
  panic_after((edit scheduler) => {
    _ = scheduler.book(Booking {
      ..stuck(booking("A")),
      isolate: job => {
        upstest.isolate(job)
        if is_already_heard { upstest.restore(job) }
      },
      start: _ => {},
    })

    scheduler.step()
  })

  // Hearing the report fails the booking, which its own restore action then leaves open.
  failure = Outcome.failed("the string was reported recharging before its discharge had begun")
  expect Logbook.news(BookingId(1))
    == if is_already_heard {
      [:booked, :started, :restore_failed("stuck"), :ended(failure)]
    } else {
      [:booked, :started, :ended(:shut_down)]
    }

  expect PowerController.restore.calls.size == if is_already_heard { 2 } else { 1 }
}

test "a panic in a task that's been canceled still restores every string" {
  tasks.limit_waits(6m, () => panic_after((edit scheduler) => {
    start_work(edit scheduler)
    _ = tasks.sleep(forever)
  }))

  expect PowerController.is_all_floating()
  expect [1, 2, 3].all(id => Logbook.outcome(BookingId(id)) == :shut_down)
}

test "a panic leaves alone the bookings that are over" {
  panic_after((edit scheduler) => {
    start_work(edit scheduler)
    _ = scheduler.cancel(BookingId(3))
    scheduler.run_for(1h)
  })

  expect PowerController.restore.calls.size == 2
  expect Logbook.entries.count(entry => entry.news is :ended(_)) == 3
}

test "a restore that doesn't work after a panic is repeated, and the booking keeps its outcome" {
  for _ in 0..3 { PowerController.restore.answer_next(:refused("stuck")) }
  PowerController.restore.answer_next(:done)
  panic_after((edit scheduler) => {
    id = scheduler.book(booking("A"))
    scheduler.step()
    _ = scheduler.cancel(id)
  })

  expect PowerController.is_all_floating() and Logbook.outcome(BookingId(1)) == :canceled
}

test "a panic ends an interrupted booking once, before or after it has gone back to waiting" {
  is_restored = each(true, false)
  if not is_restored { PowerController.restore.answer_next(:refused("stuck")) }
  _ = tasks.all(
    () => panic_after((edit scheduler) => {
      _ = scheduler.book(Booking { ..booking("A"), retries: 1 })
      scheduler.step()
      _ = tasks.sleep(2m)
      scheduler.step()
    }),
    () => {
      _ = tasks.sleep(1m)
      PowerController.report(:drill_began)
    },
  )

  expect PowerController.is_all_floating()
  expect Logbook.news(BookingId(1))[2..].list()
    == if is_restored {
      [:retrying(:no_mains), :waiting(:no_mains), :ended(:shut_down)]
    } else {
      [:restore_failed("stuck"), :ended(:interrupted(:no_mains))]
    }
}

// It takes no notice when it's told to restore A.
type StuckOnA { hangs: Bool }

StuckOnA is PowerController {
  fn restore(self, job: Job) -> PowerController.restore {
    if job.string != "A" { return PowerController.restore(job) }
    if @hangs { _ = tasks.sleep(forever) }
    :done
  }

  forward events_after, isolate, start_discharge, start_equalize
}

test "a string that can't be restored after a panic is logged, and doesn't hold up the others" {
  with PowerController = StuckOnA { hangs: each(true, false) } { panic_after(start_work) }
  expect Logbook.news(BookingId(1)).last() == :abandoned(:shut_down)
  expect Logbook.outcome(BookingId(2)) == :shut_down and PowerController.states["B"] is :floating
  expect Logbook.outcome(BookingId(3)) == :shut_down
}

test "another task's panic at any point leaves every string on float, and every booking ended" {
  sim.allow_panics(1)
  delay = each(0..60) * 1ms
  expect simulate(
    only: [],
    () => tasks.isolated(
      () => tasks.all(
        () => upstest.run(keeping(1), (edit scheduler) => {
          for string in ["A", "B", "C"] {
            _ = scheduler.book(Booking { ..booking(string), duration: 1ms })
          }

          for _ in 0..3 { scheduler.step() }
        }),
        () => {
          _ = tasks.sleep(delay)
          panic("a bug in another task")
        },
      )
    ),
  ) fails tasks.StopReport { .. }

  expect PowerController.is_all_floating()
  for entry in Logbook.entries {
    expect Logbook.news(entry.job.id).count(news => news is :ended(_)) == 1
  }
}

// It panics whenever it reads a drill's event, and takes a second to restore B.
type BadParser {}

BadParser is PowerController {
  fn events_after(self, count: Size) -> PowerController.events_after {
    answer = PowerController.events_after(count)
    if answer is :events(events) and events.has(:drill_began) { panic("a bug in the provider") }
    answer
  }

  fn restore(self, job: Job) -> PowerController.restore {
    if job.string == "B" { _ = tasks.sleep(1s) }
    PowerController.restore(job)
  }

  forward isolate, start_discharge, start_equalize
}

test "a controller that keeps panicking at an event doesn't leave a string off float" {
  sim.allow_panics(100)
  _ = tasks.all(
    () => with PowerController = BadParser {} {
      expect tasks.isolated(() => upstest.run(keeping(1), (edit scheduler) => {
        start_work(edit scheduler)
        scheduler.run_for(1h)
      })) fails tasks.StopReport { .. }
    },
    () => {
      _ = tasks.sleep(3m)
      PowerController.report(:drill_began)
    },
  )

  expect PowerController.is_all_floating()
  expect [1, 2].all(id => Logbook.news(BookingId(id)).last() == :abandoned(:shut_down))
}

// What panics each time that it's used, once the time has come.
type Part = events | restore_of(Text) | log

type Breakable { part: Part, breaks_at: Moment, slow_string: Text }

fn Breakable.use_part(self, part: Part) {
  if part == @part and Clock.now() >= @breaks_at { panic("a bug in a provider") }
}

Breakable is PowerController {
  fn events_after(self, count: Size) -> PowerController.events_after {
    @use_part(:events)
    PowerController.events_after(count)
  }

  fn restore(self, job: Job) -> PowerController.restore {
    @use_part(:restore_of(job.string))
    if job.string == @slow_string { _ = tasks.sleep(1s) }
    PowerController.restore(job)
  }

  forward isolate, start_discharge, start_equalize
}

Breakable is Logbook {
  fn record(self, entry: upstest.Entry) {
    @use_part(:log)
    Logbook.record(entry)
  }
}

test "whichever call of a provider keeps panicking, the cleanup does all that doesn't need it" {
  part = each(Part.events, :restore_of("A"), :restore_of("B"), :log)
  breakable = Breakable { part, breaks_at: Clock.now() + 3m, slow_string: each("A", "B") }
  if each(true, false) { PowerController.restore.answer_next(:refused("stuck")) }
  sim.allow_panics(100)
  with PowerController = breakable, Logbook = breakable {
    expect tasks.isolated(() => upstest.run(keeping(1), (edit scheduler) => {
      start_work(edit scheduler)
      panic("a bug in the body")
    })) fails tasks.StopReport { .. }
  }

  for (id, string) in [(1, "A"), (2, "B")] {
    can_restore = part != :restore_of(string)
    expect (PowerController.states[string] is :floating) == can_restore
    if part is :log { continue }
    is_confirmed = can_restore and part is not :events
    ending: News = if is_confirmed { :ended(:shut_down) } else { :abandoned(:shut_down) }
    expect Logbook.news(BookingId(id)) == [:booked, :started, ending]
  }
}
