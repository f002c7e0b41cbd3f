part of upstest

const shutdown_retry_interval = 1s

// Restores the strings of the bookings that have ended, and returns whether there were any. Each is
// tried at least once, and then until it's restored or the time is up.
fn Scheduler.restore_ending(edit self, keep_trying_for: Duration = 0s) -> Bool {
  claim result or attempt never called
  claim result or not @owes_restore()

  if @started.all(started => started.outcome() is none) { return false }
  events_heard = @events_heard
  has_undecided_test = @has_undecided_test()
  with Overheard = overheard.Record.new() {
    _ = tasks.all(
      () => {
        @restore_until(Clock.monotonic() + keep_trying_for)
        Overheard.close()
      },
      () => keep_asking(events_heard, has_undecided_test),
    )

    answers = Overheard.answers()
    for edit started in @started { started.review(answers) }
  }

  true
}

fn Scheduler.has_undecided_test(self) -> Bool { @started.any(started => started.is_undecided()) }

// Asks for events every second until the restores are over. It does so if a test is undecided, or
// from when the task is canceled, which may leave one so. In a task of its own, it neither waits
// for a restore that hangs, nor holds one up if the controller is slow.
fn keep_asking(events_heard: Size, has_undecided_test: Bool) {
  closed = Overheard.key()
  if not has_undecided_test { _ = closed.wait_until(forever, () => Overheard.is_closed()) }
  as_cleanup(() => tasks.cancel_on_wake(closed, () => {
    while not Overheard.is_closed() and tasks.sleep(shutdown_retry_interval) is :woke {
      _ = overhear(events_heard)
    }
  }))
}

fn Scheduler.restore_until(edit self, deadline: MonotonicTime) {
  loop {
    began = Clock.monotonic()

    // The strings that are restored aren't logged until the round is over, so it has to end.
    @restore_in_round(repeat_until: min(deadline, began + @settings.action_limit))
    now = Clock.monotonic()
    if @started.is_empty() or now >= deadline { return }

    // This is counted from the round's start, so that a slow restore doesn't cost the others a try.
    pause = max(shutdown_retry_interval - (now - began), 0s)
    if as_cleanup(() => tasks.sleep(pause)) is not :woke { return }
  }
}

// The strings are restored side by side, so that one which hangs doesn't keep the others off float.
fn Scheduler.restore_in_round(edit self, repeat_until: MonotonicTime) {
  @fallback.renew(@started, @plant, @events_heard)
  with Round = Turns.new(@started.size) {
    tasks.each(edit @started, (_, edit started) => {
      was_on_float = @plant.is_reported_on_float(started.job().string)
      take_turns(edit started, was_on_float, @events_heard, @settings.action_limit, repeat_until)
    })
  }

  while @started.find_where(started => started.stage is :restored(_)) is some(position) {
    decreases @started.size

    @finish(position)
  }
}

fn Scheduler.finish(edit self, position: Size) {
  proved require position < @started.size and @started[position].stage is :restored(_)

  claim @started.size == old @started.size - 1

  // The log gets the booking's end exactly if it doesn't go back to waiting.
  claim if succeeds { log.calls.size == 1 }
  claim every log(_, news) returned _ {
    @waiting.size == old @waiting.size + if news is :ended(_) { 0 } else { 1 }
  }

  // It goes back to waiting exactly if its try has called for that.
  claim every Started.finish(_, _) returned sequel {
    (@waiting.size > old @waiting.size) == (sequel is :retry(_, _))
  }

  // The task may have been canceled during the restore.
  if tasks.is_canceled() { @started[position].end(:shut_down) }

  job = copy @started[position].job()
  sequel = @started.remove(position).finish(edit @plant)
  @fallback.renew(@started, @plant, @events_heard)
  match take sequel {
    :over(outcome) => log(job, :ended(outcome))
    :retry(danger, plan) => {
      @enqueue(job, plan)
      log(job, :retrying(danger))
    }
  }
}

// A booking gets one turn in a round, and the next step brings another. But there may be no next
// step before the scheduler has to give up. So until `repeat_until`, and once the task is canceled,
// it goes on taking turns for as long as another booking keeps the round going.
fn take_turns(
  edit started: Started,
  was_on_float: Bool,
  events_heard: Size,
  limit: Duration,
  repeat_until: MonotonicTime,
) {
  claim started.job() == (old started).job()
  claim if started.is_counting() { (old started).is_counting() }

  loop {
    if tasks.is_canceled() { started.end(:shut_down) }
    restore_string(edit started, was_on_float, events_heard, limit)
    Round.end_turn()
    if started.stage is :restored(_) { return }
    has_turn = if tasks.is_canceled() or Clock.monotonic() < repeat_until {
      round.next_turn_after(shutdown_retry_interval)
    } else {
      round.next_turn_if_canceled()
    }

    if not has_turn { return }
  }
}

// Each string is asked about as soon as its own action is done. If that waited for all of them, one
// that hangs could use up a canceled task's 5 s, and leave the others in doubt.
fn restore_string(edit started: Started, was_on_float: Bool, events_heard: Size, limit: Duration) {
  claim started.job() == (old started).job()
  claim started.outcome() == (old started).outcome() or started.outcome() is some(:fell_short(_))
  claim started.is_counting() == (old started).is_counting()

  // An action's word isn't enough. The controller has to report the string on float after it.
  claim (started.stage is :restored(_))
    == (old started.stage is :restored(_) or is_on_float returned true)
  claim before is_on_float(events, name, _) {
    name == (old started).job().string and unheard_events(events_heard) returned some(events)
  }

  claim before attempt(_, _, _) { not unheard_events called }

  job = copy started.job()
  if started.try_to_restore(limit) is some(problem) { log(job, :restore_failed(problem)) }
  if started.stage is not :returning(_, _) { return }
  if as_cleanup(() => overhear(events_heard)) is some(events) {
    // The booking may be over before `listen` hears these.
    started.review(Overheard.answers())
    if is_on_float(events, job.string, was_on_float) { started.confirm_restore() }
  }

  if started.doubt_restore(Clock.monotonic(), limit) is some(problem) {
    log(job, :restore_failed(problem))
  }
}

// Asks for the latest events, and notes when they were heard.
fn overhear(events_heard: Size) -> List<Event>? {
  asked_at = Clock.monotonic()
  events = try unheard_events(events_heard)
  Overheard.note(events, asked_at, Clock.monotonic())
  events
}

// Asks for the latest events. They're left for `listen` to hear.
fn unheard_events(events_heard: Size) -> List<Event>? {
  claim (result is not none) == (PowerController.events_after returned :events(_))
  claim if result is some(events) {
    PowerController.events_after(events_heard) returned :events(events)
  }

  :events(events) = PowerController.events_after(events_heard) else return none
  events
}

// Whether a string is on float after these events. `was_on_float` is what the earlier ones came to.
fn is_on_float(events: [Event], name: Str, was_on_float: Bool) -> Bool {
  claim result == ends_on_float(events, name, was_on_float)

  var is_on = was_on_float
  for event in events {
    if event is :floating(string) | :recharging(string) | :off_float(string) and string == name {
      is_on = event is not :off_float(_)
    }
  }

  is_on
}

// Whether the string was floating or recharging at some point, and hasn't been reported off float
// since.
spec fn ends_on_float(events: [Event], name: Str, was_on_float: Bool) -> Bool {
  (was_on_float and stays_on_float(events, 0, name)) or any at in 0..events.size {
    events[at] is :floating(string) | :recharging(string)
      and string == name
      and stays_on_float(events, at, name)
  }
}

spec fn stays_on_float(events: [Event], from: Size, name: Str) -> Bool {
  every at in from..events.size { not (events[at] is :off_float(string) and string == name) }
}
