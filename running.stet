part of upstest

// Hears from the controller, restores the strings of bookings that are over, and starts those that
// may start. Nothing happens between steps, so call this or `run_for` all the time.
pub fn Scheduler.step(edit self) uses Clock, Logbook, PowerController, tasks {
  // A string is only taken on news that was asked for in this step, and after the latest action.
  claim before Plant.take_off_float(_, _, _) {
    Scheduler.listen called and after attempt(_, _, _) returned _ { Scheduler.listen called }
  }

  @tend()
  while @start_next() { @tend() }
}

// Takes a step at each `poll_interval`, until the time is up.
pub fn Scheduler.run_for(edit self, duration: Duration) fails Canceled
    uses Clock, Logbook, PowerController, tasks {
  end = Clock.monotonic() + duration
  loop {
    @step()
    if tasks.is_canceled() { fail Canceled {} }
    left = end - Clock.monotonic()
    if left <= 0s { return }
    _ = tasks.sleep(min(left, @settings.poll_interval))
  }
}

// The task was canceled, or reached its deadline.
pub data Canceled {}

pub Canceled is Shown {
  fn text(self) -> Text { "the scheduler was canceled" }
}

// Looks after the started bookings. Hearing comes last, so that what starts next has fresh news.
fn Scheduler.tend(edit self) {
  claim Scheduler.listen called and after attempt(_, _, _) returned _ { Scheduler.listen called }
  claim not @owes_restore()

  @listen()
  while @restore_ended() {
    // What happened during those restores may have ended more bookings.
    @listen()
    if not @owes_restore() { return }
  }
}

fn Scheduler.listen(edit self) {
  // Old news never stands in for an answer that didn't come.
  claim @plant.is_in_touch == (PowerController.events_after returned :events(_))

  // An answer only vouches for the time until it was asked for, and what it says may only have
  // become true as it came.
  claim before Clock.monotonic {
    (Clock.monotonic called) == (PowerController.events_after called)
  }

  claim before Plant.catch_up(_, asked, answered) {
    Clock.monotonic.calls.map(call => call.result) == [asked, answered]
  }

  claim before Started.catch_up(_, heard_until) { heard_until == Clock.monotonic.calls[0].result }

  asked_at = Clock.monotonic()
  :events(events) = PowerController.events_after(@events_heard) else {
    @plant.lose_touch()
    outcome: Outcome = if tasks.is_canceled() {
      :shut_down
    } else {
      :interrupted(:controller_silent)
    }

    for edit started in @started { started.end(outcome) }
    return
  }

  answered_at = Clock.monotonic()
  for event in events { @hear(event, answered_at) }
  @events_heard += events.size
  @plant.catch_up(asked_at, answered_at)
  for edit started in @started { started.catch_up(asked_at) }
  @fallback.renew(@started, @plant, @events_heard)
}

// As a method of its own, this keeps the scheduler's claims true after each event, and not just at
// the end of an answer.
fn Scheduler.hear(edit self, event: Event, now: MonotonicTime) {
  claim @events_heard == old @events_heard

  // No booking outlasts a report that its own string is recharging.
  claim @started.size == old @started.size
  claim every i in 0..@started.size {
    if (old @started)[i].outcome() is none and event == :recharging(@started[i].job().string) {
      @started[i].outcome() is some(:failed(_))
    }
  }

  @plant.hear(event)
  for edit started in @started { started.hear(event, @plant, now) }
}

// Goes through the bookings that are due until one starts, and returns whether one did.
fn Scheduler.start_next(edit self) -> Bool {
  claim before Plant.take_off_float(_, _, _) { attempt never called }
  claim result or @owes_restore() == (old self).owes_restore()

  // A canceled task can't hear from the controller, which would then be logged as silent.
  if tasks.is_canceled() { return false }
  now = Clock.now()
  var position = 0
  while position < @waiting.size and @waiting[position].job.due <= now {
    decreases @waiting.size - position

    match @plant.verdict(@waiting[position].job, @waiting[position].plan.booked) {
      :start => {
        @start(@waiting.remove(position))
        return true
      }
      :drop => @waiting.remove(position).unended.end(:dropped)
      :wait(obstacle) => {
        @waiting[position].log_if_new(obstacle)
        position += 1
      }
    }
  }

  false
}

// Each reason is logged only once a try, since in a queue it changes whenever another booking
// starts.
fn Waiting.log_if_new(edit self, obstacle: Obstacle) {
  if @logged_obstacles.add(obstacle) { log(@job, :waiting(obstacle)) }
}

fn Scheduler.start(edit self, take waiting: Waiting) {
  proved require @plant.verdict(waiting.job, waiting.plan.booked) is :start

  claim before attempt(_, _, _) { Plant.take_off_float returned _ }

  // The second action waits for news from after the first, and it takes both to begin the booking.
  claim before attempt(_, _, _) {
    after attempt(_, _, _) returned _ { Scheduler.listen called }
  }

  claim before Started.begin(_, _, _) {
    attempt.calls.size == 2 and every attempt(_, _, _) returned problem { problem is none }
  }

  // The booking remembers whether its start action was tried, whatever came of that.
  claim @started.last() is some(last) and last.has_tried_start == (attempt.calls.size == 2)

  // Each start counts as a try.
  claim @started.last() is some(last) and last.plan.tries == old waiting.plan.tries + 1

  Waiting { job, unended, plan, .. } = take waiting
  newest = @started.size
  @started.push(Started.new(@plant.take_off_float(job, plan.booked), plan))
  @fallback.renew(@started, @plant, @events_heard)
  unended.cancel_cleanup()
  log(job, :started)

  limit = @settings.action_limit
  if prepare("isolate", @started[newest].plan.isolate, job, limit) is some(outcome) {
    @started[newest].end(outcome)
    return
  }

  // Isolating takes time, in which the load may have come to need the string.
  @listen()
  if @started[newest].stage is not :preparing { return }

  tried_at = Clock.monotonic()
  if prepare("start", @started[newest].plan.start, job, limit) is some(outcome) {
    @started[newest].fail_to_start(outcome, tried_at)
  } else {
    @started[newest].begin(@plant, Clock.monotonic())
  }
}

// Runs a booking's isolate or start action. If that isn't carried out, returns how the booking
// ends.
fn prepare(verb: Str, action: Action, job: Job, limit: Duration) -> Outcome? {
  // With no deadline of its own, this is only cut short by the task's cancel. So an action that
  // fails by itself, or uses up its limit, has failed even if the task has been canceled by then.
  :whole(problem) = tasks.within(forever, () => attempt(action, job, limit)) else return :shut_down
  :failed("couldn't {verb}: {try problem}")
}
