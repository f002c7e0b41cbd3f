part of upstest

// Puts the strings of the bookings that have ended back on float. From the inside out:
//
// - In a *turn*, one booking runs its restore action, and asks whether its string is on float.
// - In a *round*, each started booking has a task of its own, so that a restore which hangs doesn't
//   keep the other strings off float. Once no turn is under way, the round is over, and the
//   bookings whose strings were restored are finished and logged.
// - `restore_ended` runs the rounds, while another task overhears the controller.
//
// Usually there's one round, with one turn for each booking, and the next step repeats a restore
// that hasn't worked. But in the shutdown or a canceled task there may be no next step. Then a
// booking takes more turns while another's is running, and the shutdown also runs more rounds.

// How soon a booking's next turn comes, in the same round or the next.
const turn_interval = 1s

// Restores the strings of the bookings that have ended, and returns whether there were any. Each is
// tried at least once, and then until it's restored or the time is up.
fn Scheduler.restore_ended(edit self, keep_trying_for: Duration = 0s) -> Bool {
  claim result or attempt never called
  claim result or not @owes_restore()

  if @started.all(started => started.outcome() is none) { return false }
  events_heard = @events_heard
  has_undecided_test = @has_undecided_test()
  with Overheard = overheard.Record.new() {
    _ = tasks.all(
      () => {
        @run_rounds(Clock.monotonic() + keep_trying_for)
        Overheard.close()
      },
      () => keep_overhearing(events_heard, has_undecided_test),
    )

    answers = Overheard.answers()
    for edit started in @started { started.judge_overheard(answers) }
  }

  true
}

fn Scheduler.has_undecided_test(self) -> Bool { @started.any(started => started.is_undecided()) }

// Runs one round, and then more until no booking is left or the deadline has passed.
fn Scheduler.run_rounds(edit self, deadline: MonotonicTime) {
  loop {
    began = Clock.monotonic()

    // The strings that are restored aren't logged until the round is over, so it has to end.
    @run_round(more_turns_until: min(deadline, began + @settings.action_limit))
    now = Clock.monotonic()
    if @started.is_empty() or now >= deadline { return }

    // This is counted from the round's start, so that a slow restore doesn't cost the others a try.
    pause = max(turn_interval - (now - began), 0s)
    if as_cleanup(() => tasks.sleep(pause)) is not :woke { return }
  }
}

// A booking that's still running takes part too. Its turn does nothing, but it has to be shut down
// and restored if the scheduler's task is canceled during the round.
fn Scheduler.run_round(edit self, more_turns_until: MonotonicTime) {
  @fallback.renew(@started, @plant, @events_heard)
  restorer = Restorer {
    plant: @plant,
    events_heard: @events_heard,
    action_limit: @settings.action_limit,
    more_turns_until,
  }

  with Round = Turns.new(@started.size) {
    tasks.each(edit @started, (_, edit started) => restorer.take_turns(edit started))
  }

  while @started.find_where(started => started.stage is :restored(_)) is some(position) {
    decreases @started.size

    @finish(position)
  }
}

// What the tasks of one round go by. None of it changes, since the scheduler hears nothing in a
// round.
type Restorer {
  plant: read Plant,
  events_heard: Size,
  action_limit: Duration,
  more_turns_until: MonotonicTime,
}

// Takes a booking's first turn. Until `more_turns_until`, and once the task is canceled, it takes
// more for as long as another booking keeps the round going.
fn Restorer.take_turns(self, edit started: Started) {
  claim started.job() == (old started).job()
  claim if started.is_counting() { (old started).is_counting() }

  loop {
    if tasks.is_canceled() { started.end(:shut_down) }
    @take_turn(edit started)
    Round.end_turn()
    if started.stage is :restored(_) { return }
    if tasks.is_canceled() or Clock.monotonic() < @more_turns_until {
      if not round.pause_between_turns(turn_interval) { return }
    } else {
      round.wait_until_over_or_canceled()
    }

    if not Round.begin_turn() { return }
  }
}

// Each string is asked about as soon as its own action is done. If that waited for all of them, one
// that hangs could use up a canceled task's 5 s, and leave the others in doubt.
fn Restorer.take_turn(self, edit started: Started) {
  claim started.job() == (old started).job()
  claim started.outcome() == (old started).outcome() or started.outcome() is some(:fell_short(_))
  claim started.is_counting() == (old started).is_counting()

  // An action's word isn't enough. The controller has to report the string on float after it.
  claim (started.stage is :restored(_))
    == (old started.stage is :restored(_) or is_on_float_after returned true)
  claim before is_on_float_after(events, name, _) {
    name == (old started).job().string and unheard_events(@events_heard) returned some(events)
  }

  claim before attempt(_, _, _) { not unheard_events called }

  job = copy started.job()
  if started.try_to_restore(@action_limit) is some(problem) { log(job, :restore_failed(problem)) }
  if started.stage is not :returning(_, _) { return }
  if as_cleanup(() => overhear(@events_heard)) is some(events) {
    // The booking may be over before `listen` hears these.
    started.judge_overheard(Overheard.answers())
    was_on_float = @plant.is_reported_on_float(job.string)
    if is_on_float_after(events, job.string, was_on_float) { started.confirm_restore() }
  }

  if started.doubt_restore(Clock.monotonic(), @action_limit) is some(problem) {
    log(job, :restore_failed(problem))
  }
}

// Frees a restored booking's string, and logs the booking's end or sends it back to waiting.
fn Scheduler.finish(edit self, position: Size) {
  proved require position < @started.size and @started[position].stage is :restored(_)

  claim @started.size == old @started.size - 1

  // The log gets the booking's end exactly if it doesn't go back to waiting.
  claim if succeeds { log.calls.size == 1 }
  claim every log(_, news) returned _ {
    @waiting.size == old @waiting.size + if news is :ended(_) { 0 } else { 1 }
  }

  // It goes back to waiting exactly if its try has called for that.
  claim every Started.finish(_, _) returned sequel {
    (@waiting.size > old @waiting.size) == (sequel is :retry(_, _))
  }

  // The task may have been canceled during the restore.
  if tasks.is_canceled() { @started[position].end(:shut_down) }

  job = copy @started[position].job()
  sequel = @started.remove(position).finish(edit @plant)
  @fallback.renew(@started, @plant, @events_heard)
  match take sequel {
    :over(outcome) => log(job, :ended(outcome))
    :retry(danger, plan) => {
      @enqueue(job, plan)
      log(job, :retrying(danger))
    }
  }
}
