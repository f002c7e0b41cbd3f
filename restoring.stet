part of upstest

// How soon a restore is tried or checked again, when there may be no next step to do that.
const turn_interval = 1s

// Restores the strings of the bookings that have ended, and returns whether there were any. Each is
// tried at least once, and then until it's restored or the time is up.
fn Scheduler.restore_ending(edit self, keep_trying_for: Duration = 0s) -> Bool {
  claim result or attempt never called
  claim result or not @owes_restore()

  if @started.all(started => started.outcome() is none) { return false }
  events_heard = @events_heard
  has_undecided_test = @has_undecided_test()
  with Overheard = overheard.Record.new() {
    _ = tasks.all(
      () => {
        @restore_until(Clock.monotonic() + keep_trying_for)
        Overheard.close()
      },
      () => keep_overhearing(events_heard, has_undecided_test),
    )

    answers = Overheard.answers()
    for edit started in @started { started.review(answers) }
  }

  true
}

fn Scheduler.has_undecided_test(self) -> Bool { @started.any(started => started.is_undecided()) }

fn Scheduler.restore_until(edit self, deadline: MonotonicTime) {
  loop {
    began = Clock.monotonic()

    // The strings that are restored aren't logged until the round is over, so it has to end.
    @restore_in_round(repeat_until: min(deadline, began + @settings.action_limit))
    now = Clock.monotonic()
    if @started.is_empty() or now >= deadline { return }

    // This is counted from the round's start, so that a slow restore doesn't cost the others a try.
    pause = max(turn_interval - (now - began), 0s)
    if as_cleanup(() => tasks.sleep(pause)) is not :woke { return }
  }
}

// The strings are restored side by side, so that one which hangs doesn't keep the others off float.
fn Scheduler.restore_in_round(edit self, repeat_until: MonotonicTime) {
  @fallback.renew(@started, @plant, @events_heard)
  with Round = Turns.new(@started.size) {
    tasks.each(edit @started, (_, edit started) => {
      was_on_float = @plant.is_reported_on_float(started.job().string)
      take_turns(edit started, was_on_float, @events_heard, @settings.action_limit, repeat_until)
    })
  }

  while @started.find_where(started => started.stage is :restored(_)) is some(position) {
    decreases @started.size

    @finish(position)
  }
}

fn Scheduler.finish(edit self, position: Size) {
  proved require position < @started.size and @started[position].stage is :restored(_)

  claim @started.size == old @started.size - 1

  // The log gets the booking's end exactly if it doesn't go back to waiting.
  claim if succeeds { log.calls.size == 1 }
  claim every log(_, news) returned _ {
    @waiting.size == old @waiting.size + if news is :ended(_) { 0 } else { 1 }
  }

  // It goes back to waiting exactly if its try has called for that.
  claim every Started.finish(_, _) returned sequel {
    (@waiting.size > old @waiting.size) == (sequel is :retry(_, _))
  }

  // The task may have been canceled during the restore.
  if tasks.is_canceled() { @started[position].end(:shut_down) }

  job = copy @started[position].job()
  sequel = @started.remove(position).finish(edit @plant)
  @fallback.renew(@started, @plant, @events_heard)
  match take sequel {
    :over(outcome) => log(job, :ended(outcome))
    :retry(danger, plan) => {
      @enqueue(job, plan)
      log(job, :retrying(danger))
    }
  }
}

// A booking gets one turn in a round, and the next step brings another. But there may be no next
// step before the scheduler has to give up. So until `repeat_until`, and once the task is canceled,
// it goes on taking turns for as long as another booking keeps the round going.
fn take_turns(
  edit started: Started,
  was_on_float: Bool,
  events_heard: Size,
  limit: Duration,
  repeat_until: MonotonicTime,
) {
  claim started.job() == (old started).job()
  claim if started.is_counting() { (old started).is_counting() }

  loop {
    if tasks.is_canceled() { started.end(:shut_down) }
    restore_string(edit started, was_on_float, events_heard, limit)
    Round.end_turn()
    if started.stage is :restored(_) { return }
    has_turn = if tasks.is_canceled() or Clock.monotonic() < repeat_until {
      round.next_turn_after(turn_interval)
    } else {
      round.next_turn_if_canceled()
    }

    if not has_turn { return }
  }
}

// Each string is asked about as soon as its own action is done. If that waited for all of them, one
// that hangs could use up a canceled task's 5 s, and leave the others in doubt.
fn restore_string(edit started: Started, was_on_float: Bool, events_heard: Size, limit: Duration) {
  claim started.job() == (old started).job()
  claim started.outcome() == (old started).outcome() or started.outcome() is some(:fell_short(_))
  claim started.is_counting() == (old started).is_counting()

  // An action's word isn't enough. The controller has to report the string on float after it.
  claim (started.stage is :restored(_))
    == (old started.stage is :restored(_) or is_on_float_after returned true)
  claim before is_on_float_after(events, name, _) {
    name == (old started).job().string and unheard_events(events_heard) returned some(events)
  }

  claim before attempt(_, _, _) { not unheard_events called }

  job = copy started.job()
  if started.try_to_restore(limit) is some(problem) { log(job, :restore_failed(problem)) }
  if started.stage is not :returning(_, _) { return }
  if as_cleanup(() => overhear(events_heard)) is some(events) {
    // The booking may be over before `listen` hears these.
    started.review(Overheard.answers())
    if is_on_float_after(events, job.string, was_on_float) { started.confirm_restore() }
  }

  if started.doubt_restore(Clock.monotonic(), limit) is some(problem) {
    log(job, :restore_failed(problem))
  }
}
