part of upstest

// Reads the controller's latest events when the scheduler can't listen to them, which is during a
// restore and after a panic. Nothing here counts them as heard, so `listen` still gets each once.

const overhearing_interval = 1s

// Overhears the controller again and again, until the restores are over. It does so if a test is
// undecided, or from when the task is canceled, which may leave one so. In a task of its own, it
// neither waits for a restore that hangs, nor holds one up if the controller is slow.
fn keep_overhearing(events_heard: Size, has_undecided_test: Bool) {
  if not has_undecided_test { overheard.wait_until_closed_or_canceled() }

  // The task's cancel doesn't stop this, but the end of the restores does, even in mid-request.
  as_cleanup(() => tasks.cancel_on_wake(Overheard.wakeup(), () => {
    while not Overheard.is_closed() and tasks.sleep(overhearing_interval) is :woke {
      _ = overhear(events_heard)
    }
  }))
}

// Asks for the latest events, and notes when they were heard.
fn overhear(events_heard: Size) -> List<Event>? {
  asked_at = Clock.monotonic()
  events = try unheard_events(events_heard)
  Overheard.note(events, asked_at, Clock.monotonic())
  events
}

// Asks for the events that `listen` hasn't heard yet.
fn unheard_events(events_heard: Size) -> List<Event>? {
  claim (result is not none) == (PowerController.events_after returned :events(_))
  claim if result is some(events) {
    PowerController.events_after(events_heard) returned :events(events)
  }

  :events(events) = PowerController.events_after(events_heard) else return none
  events
}

// Whether a string's latest report, after these events, has it on float. `was_on_float` is what the
// earlier ones came to.
fn is_on_float_after(events: [Event], name: Str, was_on_float: Bool) -> Bool {
  claim result == ends_on_float(events, name, was_on_float)

  var is_on = was_on_float
  for event in events {
    if event is :floating(string) | :recharging(string) | :off_float(string) and string == name {
      is_on = event is not :off_float(_)
    }
  }

  is_on
}

// Whether the string was floating or recharging at some point, and hasn't been reported off float
// since.
spec fn ends_on_float(events: [Event], name: Str, was_on_float: Bool) -> Bool {
  (was_on_float and stays_on_float(events, 0, name)) or any at in 0..events.size {
    events[at] is :floating(string) | :recharging(string)
      and string == name
      and stays_on_float(events, at, name)
  }
}

spec fn stays_on_float(events: [Event], from: Size, name: Str) -> Bool {
  every at in from..events.size { not (events[at] is :off_float(string) and string == name) }
}
