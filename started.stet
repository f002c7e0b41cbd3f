// One try of a booking, from when it takes its string off float until that's been restored.
import ./action { attempt }
import ./job { Job, Kind }
import ./overheard { Answer }
import ./plan { Plan }
import ./plant { Event, Obstacle, OffFloat, Plant }

pub type Outcome =
  | completed  // Its string was off float for its whole duration. For a test, that's a pass.
  | fell_short(Duration)  // The string was exhausted after this long, so it failed its test.
  | failed(Text)  // It couldn't be carried out, which says nothing of the string's capacity.
  | interrupted(Obstacle)  // The load may have needed the string back.
  | dropped  // The test wasn't run, or tried again, as the strings hadn't recovered from an outage.
  | canceled  // Someone called `cancel`.
  | shut_down  // `run` ended first, or its task was canceled.

pub type Stage =
  | preparing
  | leaving_float(MonotonicTime)  // It has begun, but its string is still reported on float.
  | running(MonotonicTime)
  | ending(Outcome)
  | returning(Outcome, MonotonicTime)  // Its restore action succeeded at this time.
  | restored(Outcome)                  // The controller has since reported its string on float.

// What becomes of a booking once its string has been restored.
pub type Sequel = over(Outcome) | retry(Obstacle, Plan)

// This has to be finished, as the OffFloat in it does.
pub unique type Started {
  off_float: OffFloat,
  pub readonly plan: Plan,
  pub readonly stage: Stage = :preparing,
  last_problem: Text? = none,
  // When the discharge began, for a test that has ended with no result but may yet fall short.
  undecided_since: MonotonicTime? = none,
  pub readonly has_tried_start: Bool = false,
  // It's been canceled or shut down, perhaps after it had ended for another reason.
  pub readonly is_called_off: Bool = false,
}
  claim if @undecided_since is not none {
    @off_float.job.kind is :capacity_test
      and @outcome() is some(outcome)
      and outcome is not :completed | :fell_short(_)
  }

  claim every method { @off_float.job == old @off_float.job }
  claim every method {
    @plan.tries == old @plan.tries
      and @plan.retries == old @plan.retries
      and @plan.booked == old @plan.booked
  }
  claim every method {
    if old @is_called_off { @is_called_off }
  }
  claim every method except [try_to_restore] {
    if @stage is :returning(_, _) { old @stage is :returning(_, _) }
  }
  claim every method except [confirm_restore] {
    if @stage is :restored(_) { old @stage is :restored(_) }
  }

  claim every method except [begin, fail_to_start] { @has_tried_start == old @has_tried_start }

  // Only a try at its restore can stop that from being owed.
  claim every method except [try_to_restore, doubt_restore, note_if_new] {
    @last_problem == old @last_problem and if old @stage is :ending(_) { @stage is :ending(_) }
  }

  // Its time is only counted once it has begun, and never backdated.
  claim every method except [begin] {
    if @stage is :leaving_float(_) | :running(_) { old @stage is :leaving_float(_) | :running(_) }
  }
  claim every method except [begin, hear] {
    if @stage is :running(since) { old @stage == :running(since) }
  }

  // A booking only completes by lasting until its time is up.
  claim every method except [catch_up] {
    if @outcome() == :completed { (old self).outcome() == :completed }
  }

  // Once a booking has an outcome, that's final, unless an undecided test turns out to fall short.
  claim every method {
    if (old self).outcome() is some(outcome) {
      @outcome() == outcome
        or (old @undecided_since is not none and @outcome() is some(:fell_short(_)))
    }
  }

pub fn Started.new(take off_float: OffFloat, take plan: Plan) -> Started {
  proved require plan.has_try_left()

  claim result.plan.tries == old plan.tries + 1

  plan.count_try()
  Started { off_float, plan }
}

pub fn Started.job(self) -> read Job { @off_float.job }

// How it ended, or none while it's going on.
pub fn Started.outcome(self) -> Outcome? {
  match @stage {
    :preparing | :leaving_float(_) | :running(_) => none
    :ending(outcome) | :returning(outcome, _) | :restored(outcome) => outcome
  }
}

// Whether it's to be tried again once its string has been restored.
pub fn Started.will_retry(self) -> Bool {
  @outcome() is some(:interrupted(_)) and @plan.has_try_left() and not @is_called_off
}

// Whether it has ended, and its restore hasn't been tried yet.
pub fn Started.is_owed_restore(self) -> Bool { @stage is :ending(_) and @last_problem is none }

// Whether it's a test that has ended with no result, but may yet fall short.
pub fn Started.is_undecided(self) -> Bool { @undecided_since is not none }

// Whether the time that's passing counts toward its duration.
pub spec fn Started.is_counting(self) -> Bool { @stage is :running(_) }

pub fn Started.begin(edit self, plant: Plant, now: MonotonicTime) {
  claim if @stage is :running(since) { old @stage == :running(since) or since == now }
  claim if @is_counting() {
    (old self).is_counting() or not plant.is_reported_on_float(@job().string)
  }

  claim @has_tried_start

  @has_tried_start = true
  if @stage is not :preparing { return }
  @stage = if @is_on_float(plant) { :leaving_float(now) } else { :running(now) }
}

// A string on float is being neither discharged nor equalized, so that time doesn't count.
fn Started.is_on_float(self, plant: Plant) -> Bool { plant.is_reported_on_float(@job().string) }

table work_of(kind: Kind) -> Str {
  :capacity_test   => "discharge"
  :equalize_charge => "charge"
}

// Only the first reason for ending counts, but a later cancel or shutdown still rules out a retry.
pub fn Started.end(edit self, outcome: Outcome) {
  proved require outcome is not :completed | :fell_short(_)

  claim @can_fall_short() == (old self).can_fall_short()
  claim if outcome is :canceled | :shut_down { not @will_retry() }

  if outcome is :canceled | :shut_down { @is_called_off = true }
  if @stage is :leaving_float(since) | :running(since) and @job().kind is :capacity_test {
    @undecided_since = since
  }

  if @stage is :preparing | :leaving_float(_) | :running(_) { @stage = :ending(outcome) }
}

// A start action that failed, or was cut off, may still have begun the discharge.
pub fn Started.fail_to_start(edit self, outcome: Outcome, tried_at: MonotonicTime) {
  proved require outcome is :failed(_) | :shut_down

  @has_tried_start = true
  if @stage is not :preparing { return }
  @stage = :ending(outcome)
  if @job().kind is :capacity_test { @undecided_since = tried_at }
}

// Whether the string's exhaustion would be this test's doing.
pub spec fn Started.can_fall_short(self) -> Bool {
  @undecided_since is not none
    or (@off_float.job.kind is :capacity_test and @stage is :leaving_float(_) | :running(_))
}

// Ends the booking if this event does, which the plant has just heard. Even a danger or a float
// that has since passed spoils it.
pub fn Started.hear(edit self, event: Event, plant: Plant, now: MonotonicTime) {
  // No booking goes on counting once its string has floated, nor a test once it has given out.
  claim if @is_counting() {
    not plant.is_reported_on_float(@job().string)
      and if @job().kind is :capacity_test { event != :exhausted(@job().string) }
  }

  // Nor is it credited with any time from before that.
  claim if @stage is :running(since) { old @stage == :running(since) or since == now }

  // A string that gives out fails its test, even one that was being stopped, and no other does.
  claim (@outcome() is some(:fell_short(_)))
    == ((old self).outcome() is some(:fell_short(_))
      or ((old self).can_fall_short() and event == :exhausted(@job().string)))

  // However early it comes, a report that its string is recharging fails a try that's going on.
  claim if (old self).outcome() is none
      and event == :recharging(@job().string)
      and plant.is_reported_on_float(@job().string) {
    @outcome() is some(:failed(_))
  }

  // No booking goes on while the load may need its string.
  claim if @stage is :preparing | :leaving_float(_) | :running(_) {
    plant.danger_without(@job().string) is none
  }

  if @stage is :leaving_float(since) | :running(since)
      and @job().kind is :capacity_test
      and event == :exhausted(@job().string) {
    @stage = :ending(:fell_short(now - since))
  }

  if @is_on_float(plant) {
    if @stage is :running(_) {
      @end(:failed("the string went back on float during its {work_of(@job().kind)}"))
    }
  } else if @stage is :leaving_float(_) {
    @stage = :running(now)
  }

  if @stage is :preparing | :leaving_float(_) and event == :recharging(@job().string) {
    @end(:failed("the string was reported recharging before its {work_of(@job().kind)} had begun"))
  }

  if plant.danger_without(@job().string) is some(danger) { @end(:interrupted(danger)) }
  @reconsider(event, now)
}

// A test can be stopped before its string's exhaustion has been heard of, and it discharges until
// its restore has worked. It's safe to pass the same run of events again.
fn Started.reconsider(edit self, event: Event, now: MonotonicTime) {
  claim @stage.name == old @stage.name
  claim (@outcome() is some(:fell_short(_)))
    == ((old self).outcome() is some(:fell_short(_))
      or (old @undecided_since is not none and event == :exhausted(@job().string)))

  since = @undecided_since else return
  if event is :mains_failed | :drill_began {
    @undecided_since = none  // From now on, it may be the load that drains the string.
  } else if event == :exhausted(@job().string) {
    @undecided_since = none
    outcome = Outcome.fell_short(now - since)
    @stage = match @stage {
      :ending(_) => :ending(outcome)
      :returning(_, restored_at) => :returning(outcome, restored_at)
      :restored(_) => :restored(outcome)
      :preparing | :leaving_float(_) | :running(_) => panic("an undecided test has ended")
    }
  }
}

// Ends the booking if its time is up. Every event from before `heard_until` has been heard.
pub fn Started.catch_up(edit self, heard_until: MonotonicTime) {
  claim (@stage == :ending(:completed))
    == (old @stage == :ending(:completed)
      or (old @stage is :running(since) and heard_until - since >= @job().duration))

  match @stage {
    :running(since) if heard_until - since >= @job().duration => @stage = :ending(:completed)
    :leaving_float(since) if heard_until - since >= @job().duration =>
      @end(:failed("the string was found on float at the end of its {work_of(@job().kind)}"))
    else => {}
  }

  @clear_if_lasted(heard_until)
}

// A string that gives out after its time is up hasn't fallen short.
fn Started.clear_if_lasted(edit self, heard_until: MonotonicTime) {
  if @undecided_since is some(since) and heard_until - since >= @job().duration {
    @undecided_since = none
  }
}

// Judges an undecided test as `hear` and `catch_up` would have, had there been a step for each of
// these answers. It's safe to pass the same ones again.
pub fn Started.review(edit self, answers: [Answer]) {
  claim @stage.name == old @stage.name

  for answer in answers {
    for event in answer.events { @reconsider(event, answer.heard_at) }
    @clear_if_lasted(answer.heard_until)
  }
}

// Runs the restore action of a booking that's ending, even if the task has been canceled. Returns
// what went wrong, unless that's the same as last time.
pub fn Started.try_to_restore(edit self, limit: Duration) -> Text? {
  claim (@stage is :returning(_, _)) == (old @stage is :returning(_, _) or attempt returned none)
  claim (attempt called) == (old @stage is :ending(_))

  :ending(outcome) = @stage else return none
  problem = as_cleanup(() => attempt(@plan.restore, @job(), limit)) else {
    @stage = :returning(outcome, Clock.monotonic())
    return none
  }

  @note_if_new(problem)
}

// The controller has reported the string on float, in an answer that was asked for after the
// restore.
pub fn Started.confirm_restore(edit self) {
  claim (@stage is :restored(_)) == (old @stage is :returning(_, _) | :restored(_))

  if @stage is :returning(outcome, _) { @stage = :restored(outcome) }
}

// The controller hasn't reported the string on float. It gets some time to, and then the restore
// has failed. Returns that problem, unless it's the same as last time.
pub fn Started.doubt_restore(edit self, now: MonotonicTime, limit: Duration) -> Text? {
  :returning(outcome, since) = @stage else return none
  if now - since < limit { return none }
  @stage = :ending(outcome)
  @note_if_new("it hasn't been reported on float")
}

fn Started.note_if_new(edit self, problem: Text) -> Text? {
  if @last_problem == problem { return none }
  @last_problem = problem
  problem
}

// Lets other bookings have the string, and count on it, once it has recharged.
pub fn Started.finish(take self, edit plant: Plant) -> Sequel {
  proved require @stage is :restored(_)

  // The log gets the booking's own outcome, and only a test's result changes a string's standing.
  claim match result {
    :over(outcome) => @outcome() == outcome
    :retry(danger, _) => @outcome() == :interrupted(danger)
  }

  claim (Plant.record_test called)
    == (@job().kind is :capacity_test and @outcome() is some(:completed | :fell_short(_)))
  claim before Plant.record_test(_, name, duration, has_passed) {
    name == @job().string
      and duration == @job().duration
      and has_passed == (@outcome() == :completed)
  }

  // Only an interruption is retried, and always if the booking may be.
  claim (result is :retry(_, _))
    == (@outcome() is some(:interrupted(_))
      and @plan.tries < 1 + @plan.retries
      and not @is_called_off)

  // A retry forgets neither the earlier tries, nor any outage since the booking.
  claim if result is :retry(_, next) {
    next.tries == @plan.tries and next.retries == @plan.retries and next.booked == @plan.booked
  }

  // However a test ended, its string is taken to be discharged if its start action was tried.
  claim before Plant.put_back(_, _, may_be_discharged) {
    may_be_discharged == (@job().kind is :capacity_test and @has_tried_start)
  }

  will_retry = @will_retry()
  Started { off_float, plan, stage, has_tried_start, .. } = take self
  :restored(outcome) = stage else panic("only a restored booking is finished")
  if off_float.job.kind is :capacity_test and outcome is :completed | :fell_short(_) {
    plant.record_test(
      off_float.job.string,
      off_float.job.duration,
      has_passed: outcome is :completed,
    )
  }

  may_be_discharged = off_float.job.kind is :capacity_test and has_tried_start
  plant.put_back(off_float, may_be_discharged)
  if will_retry and outcome is :interrupted(danger) { :retry(danger, plan) } else { :over(outcome) }
}

// Gives up on the string, which stays taken. Returns its name, which someone has to be told.
pub fn Started.abandon(take self) -> Text {
  Started { off_float, .. } = take self
  off_float.abandon()
}
