part of upstest

// A panic in the caller's code takes the scheduler with it, and only cleanups run afterward, for at
// most 5 s. These end the bookings then. They can't hold a booking's own actions, so they go
// straight to the controller.

// A waiting booking that the log is still owed an end for.
unique type Unended { job: Job } cleanup log(job, :ended(:shut_down))

fn Unended.end(take self, outcome: Outcome) {
  log(@job, :ended(outcome))
  @cancel_cleanup()
}

// What it takes to restore the started bookings' strings without the scheduler. There's one for all
// of them, since cleanups take turns, and one that hangs would use up the others' time.
unique type Fallback { rescues: List<Rescue> = [], events_heard: Size = 0 }
  cleanup rescue_all(rescues, events_heard)

data Rescue { job: Job, outcome: Outcome, was_floating: Bool }

// Call this before any wait, once a booking has started or finished, or events have been heard.
fn Fallback.renew(edit self, started: [Started], plant: Plant, events_heard: Size) {
  claim @rescues.size == started.size and @events_heard == events_heard
  claim every i in 0..started.size { @rescues[i].job == started[i].job() }

  rescues = started.map(each => Rescue {
    job: each.job(),
    outcome: each.outcome() else :shut_down,
    was_floating: plant.is_reported_floating(each.job().string),
  })

  replace(edit self, Fallback { rescues, events_heard }).cancel_cleanup()
}

fn rescue_all(rescues: [Rescue], events_heard: Size) {
  tasks.each_index(rescues.size, index => {
    Rescue { job, outcome, was_floating } = rescues[index]
    is_restored = keep_restoring(job, was_floating, events_heard)
    log(job, if is_restored { :ended(outcome) } else { :abandoned(outcome) })
  })
}

// Returns false if the time ran out before the string was reported on float.
fn keep_restoring(job: Job, was_floating: Bool, events_heard: Size) -> Bool {
  claim PowerController.restore(job) called
  claim result == (is_on_float(_, job.string, _) returned true)

  loop {
    if PowerController.restore(job) is :done
        and unheard_events(events_heard) is some(events)
        and is_on_float(events, job.string, was_floating) {
      return true
    }

    if tasks.sleep(shutdown_retry_interval) is not :woke { return false }
  }
}
