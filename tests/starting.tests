// When a booking that's due takes its string, and the reasons that it gives for waiting.
import upstest { Event, FakeController, Logbook, PowerController, Settings }
import ./helpers { booking, defaults, keeping, long_booking }

with upstest

test "a test waits until it's due, runs for its duration, and is restored" {
  upstest.run(keeping(2), (edit scheduler) => {
    id = scheduler.book(booking("A", 1h))
    scheduler.run_for(59m)
    expect PowerController.commands.is_empty()
    scheduler.run_for(10m)
    expect PowerController.states["A"] is :discharging
    expect scheduler.started_jobs().map(job => job.id) == [id]
    scheduler.run_for(3m)
    expect PowerController.commands == ["isolate A", "discharge A", "restore A"]
    expect Logbook.news(id) == [:booked, :started, :ended(:completed)]
  })
}

test "running for no time at all still takes a step" {
  upstest.run(defaults(2), (edit scheduler) => {
    id = scheduler.book(long_booking("A"))
    scheduler.run_for(0s)
    expect Logbook.news(id) == [:booked, :started]
  })
}

test "a test and an equalize charge of one string take turns" {
  upstest.run(keeping(1), (edit scheduler) => {
    _ = scheduler.book(booking("A", kind: :equalize_charge))
    _ = scheduler.book(booking("A"))
    scheduler.run_for(1h)
  })

  expect PowerController.commands
    == ["isolate A", "equalize A", "restore A", "isolate A", "discharge A", "restore A"]
}

test "as many strings go off float together as the minimum allows" {
  minimum = each(1, 2)
  upstest.run(keeping(minimum), (edit scheduler) => {
    ids = ["A", "B", "C"].map(string => scheduler.book(booking(string)))
    scheduler.step()
    expect PowerController.states.count((_, state) => state is :floating) == minimum
    scheduler.run_for(1h)
    expect ids.all(id => Logbook.outcome(id) == :completed)
  })
}

const eight_strings: List<Text> = ["A", "B", "C", "D", "E", "F", "G", "H"]

fn floating_count() -> Int {
  PowerController.states.count((_, state) => state is :floating)
}

test "a larger UPS keeps any configured minimum, and no more"
    with PowerController = FakeController.new(eight_strings) {
  minimum = each(1..8)
  settings = Settings { ..keeping(minimum), strings: eight_strings }
  always(
    () => floating_count() >= minimum,
    () => upstest.run(settings, (edit scheduler) => {
      ids = eight_strings.map(string => scheduler.book(booking(string)))
      scheduler.step()
      expect floating_count() == minimum
      scheduler.run_for(2h)
      expect ids.all(id => Logbook.outcome(id) == :completed)
    }),
  )
}

test "a larger UPS interrupts a booking as soon as it's below the configured minimum"
    with PowerController = FakeController.new(eight_strings) {
  minimum = each(1..8)
  upstest.run(Settings { ..keeping(minimum), strings: eight_strings }, (edit scheduler) => {
    id = scheduler.book(booking("A"))
    scheduler.step()
    for spare in eight_strings[minimum + 1..] { PowerController.report(:unhealthy(spare)) }
    scheduler.step()
    expect Logbook.news(id) == [:booked, :started]
    PowerController.report(:unhealthy("B"))
    scheduler.step()
    expect Logbook.outcome(id) == :interrupted(:too_few_floating)
  })
}

test "a booking that's held up says why, and doesn't hold up the others" {
  upstest.run(keeping(1), (edit scheduler) => {
    PowerController.report(:off_float("A"))
    held = scheduler.book(booking("A"))
    other = scheduler.book(booking("B", 1m))
    scheduler.run_for(1h)
    expect Logbook.outcome(other) == :completed
    PowerController.report(:drill_began)
    scheduler.run_for(1h)
    expect Logbook.news(held) == [:booked, :waiting(:string_not_floating), :waiting(:no_mains)]
    for event in [Event.mains_on, :floating("A")] { PowerController.report(event) }
    scheduler.run_for(1h)
    expect Logbook.outcome(held) == :completed
  })
}

test "a booking in a long queue gives each reason for waiting only once" {
  upstest.run(keeping(2), (edit scheduler) => {
    ids = List.filled_by(12, i => scheduler.book(booking(if i % 2 == 0 { "A" } else { "B" })))
    scheduler.run_for(3h)
    expect Logbook.news(ids[11]) == [
      :booked,
      :waiting(:too_few_floating),
      :waiting(:string_busy),
      :started,
      :ended(:completed),
    ]
  })
}
