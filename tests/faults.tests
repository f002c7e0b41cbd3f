// Whatever is lost or delayed on the way to the controller, the rules hold at the controller.
import tasks
import upstest { Booking, BookingId, Event, Logbook, PowerController }
import ./helpers { booking, keeping, time_of }

with upstest

// Two strings are never off float together, as one more would break a minimum of two.
fn is_load_protected() -> Bool {
  PowerController.states.count((_, state) => state is :floating) >= 2
}

pub fn work_through_an_outage() {
  upstest.run(keeping(2), (edit scheduler) => {
    _ = scheduler.book(Booking { ..booking("A"), duration: 1m })
    _ = scheduler.book(booking("B", kind: :equalize_charge))
    _ = scheduler.book(booking("B", 3m, :equalize_charge))
    scheduler.run_for(2m)
    _ = scheduler.book(booking("C"))
    for event in [Event.mains_failed, :mains_on] { PowerController.report(event) }
    scheduler.run_for(2m)
  })
}

// A command that arrives after a later one is left out. The port's providers have to rule that out,
// since the scheduler can't tell a late `isolate` from someone isolating the string by hand.
test "under faults, the load is protected, and every booking ends once with its string on float" {
  set_time_limit(120s)
  always(is_load_protected, () => simulate(except: [:late_request], () => work_through_an_outage()))

  expect PowerController.is_all_floating()
  expect not PowerController.commands.has("isolate C")
  for id in 1..=4 {
    expect Logbook.news(BookingId(id)).count(news => news is :ended(_)) == 1
  }
}

fn test_two_strings() {
  upstest.run(keeping(2, recharge_time: 3m), (edit scheduler) => {
    for string in ["A", "B"] {
      _ = scheduler.book(Booking { ..booking(string), duration: 1m })
    }

    scheduler.run_for(7m)
  })
}

// A discharge may have begun even if its confirmation was lost. Late commands are left out as
// above.
test "under faults, nothing relies on a string that was discharged until it has had time to recharge" {
  set_time_limit(120s)
  simulate(except: [:late_request], () => test_two_strings())
  expect PowerController.is_all_floating()
  if PowerController.commands.has("discharge A") and time_of(BookingId(2), :started) is some(next) {
    outcome = Logbook.outcome(BookingId(1)) else panic("every booking ends")
    expect time_of(BookingId(1), :ended(outcome)) is some(ended) and next - ended >= 3m
  }
}

// Another task runs two drills, and between them the bookings are due to be tried again.
fn retry_through_drills() {
  _ = tasks.all(
    () => upstest.run(keeping(2), (edit scheduler) => {
      _ = scheduler.book(Booking { ..booking("A"), duration: 3m, retries: 1 })
      _ = scheduler.book(Booking { ..booking("B", kind: :equalize_charge), retries: 2 })
      scheduler.run_for(5m)
    }),
    () => for _ in 0..2 {
      _ = tasks.sleep(90s)
      for event in [Event.drill_began, :mains_on] { PowerController.report(event) }
    },
  )
}

// Late commands are left out as above.
test "under faults, a booking keeps to its retries, is restored between tries, and ends once" {
  set_time_limit(120s)
  always(is_load_protected, () => simulate(except: [:late_request], () => retry_through_drills()))

  expect PowerController.is_all_floating()
  for (id, string, retries) in [(1, "A", 1), (2, "B", 2)] {
    log = Logbook.news(BookingId(id))
    expect log.count(news => news is :started) <= 1 + retries
    expect log.count(news => news is :ended(_)) == 1 and log.last() is some(:ended(_))

    commands = PowerController.commands.filter(command => command.ends_with(string))
    for at in 1..commands.size {
      if commands[at].starts_with("isolate") { expect commands[at - 1].starts_with("restore") }
    }
  }
}

test "each run asks for the events from the first, and never goes back" {
  for _ in 0..2 {
    earlier = PowerController.events_after.calls.size
    work_through_an_outage()
    counts = PowerController.events_after.calls[earlier..].map(call => call.args.count)
    expect counts[0] == 0 and counts.is_sorted() and counts.last() != 0
  }
}
