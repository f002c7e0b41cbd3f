part of upstest

// A panic in the caller's code takes the scheduler with it, and only cleanups run afterward, for at
// most 5 s. These end the bookings then. They can't hold a booking's own actions, so they go
// straight to the controller.

// How soon a string gets another `restore`, if it hasn't been reported on float.
const rescue_interval = 1s

// A waiting booking that the log is still owed an end for.
unique type Unended { job: Job } cleanup log(job, :ended(:shut_down))

fn Unended.end(take self, outcome: Outcome) {
  log(@job, :ended(outcome))
  @cancel_cleanup()
}

// What it takes to restore the started bookings' strings without the scheduler. There's one for all
// of them, since cleanups take turns, and one that hangs would use up the others' time.
unique type Fallback { rescues: List<Rescue> = [], events_heard: Size = 0 }
  cleanup rescue_all(rescues, events_heard)

data Rescue { job: Job, outcome: Outcome, was_on_float: Bool }

// Call this before any wait, once a booking has started or finished, or events have been heard.
fn Fallback.renew(edit self, started: [Started], plant: Plant, events_heard: Size) {
  claim @rescues.size == started.size and @events_heard == events_heard
  claim every i in 0..started.size { @rescues[i].job == started[i].job() }

  rescues = started.map(each => Rescue {
    job: each.job(),
    outcome: each.outcome() else :shut_down,
    was_on_float: plant.is_reported_on_float(each.job().string),
  })

  replace(edit self, Fallback { rescues, events_heard }).cancel_cleanup()
}

// The panic may have come from a provider, which is then likely to panic again. So each try is a
// unit of work of its own, and nothing is logged until they're all done.
fn rescue_all(rescues: [Rescue], events_heard: Size) {
  endings = tasks.map(rescues, rescue => keep_restoring(rescue, events_heard))
  for index, rescue in rescues { log(rescue.job, endings[index]) }
}

// Goes on until the string is reported on float or the time runs out, and returns the booking's
// end.
fn keep_restoring(rescue: Rescue, events_heard: Size) -> News {
  claim if result is :ended(_) { restore_directly(rescue, events_heard) returned true }

  loop {
    is_restored = tasks.isolated(() => restore_directly(rescue, events_heard)) catch _ { false }
    if is_restored { return :ended(rescue.outcome) }
    if tasks.sleep(rescue_interval) is not :woke { return :abandoned(rescue.outcome) }
  }
}

// Returns whether the string was then reported on float.
fn restore_directly(rescue: Rescue, events_heard: Size) -> Bool {
  claim PowerController.restore(rescue.job) called
  claim result == (is_on_float_after(_, rescue.job.string, _) returned true)

  PowerController.restore(rescue.job) is :done
    and unheard_events(events_heard) is some(events)
    and is_on_float_after(events, rescue.job.string, rescue.was_on_float)
}
