// One try of a booking, from when it takes its string off float until that's been restored.
import ./action { attempt }
import ./event { Event }
import ./job { Job, Kind }
import ./overheard { Answer }
import ./plan { Plan }
import ./plant { Obstacle, OffFloat, Plant }

pub type Outcome =
  | completed  // Its string was off float for its whole duration. For a test, that's a pass.
  | fell_short(Duration)  // The string was exhausted after this long, so it failed its test.
  | failed(Text)  // It couldn't be carried out, which says nothing of the string's capacity.
  | interrupted(Obstacle)  // The load may have needed the string back.
  | dropped  // The test wasn't run, or tried again, as the strings hadn't recovered from an outage.
  | canceled  // Someone called `cancel`.
  | shut_down  // `run` ended first, or its task was canceled.

pub type Stage =
  | preparing
  | leaving_float  // It has begun, but its string is still reported on float.
  | running
  | ending(Outcome)
  | returning(Outcome, MonotonicTime)  // Its restore action succeeded at this time.
  | restored(Outcome)                  // The controller has since reported its string on float.

// What becomes of a booking once its string has been restored.
pub type Sequel = over(Outcome) | retry(Obstacle, Plan)

// This has to be finished, as the OffFloat in it does.
pub unique type Started {
  off_float: OffFloat,
  pub readonly plan: Plan,
  pub readonly stage: Stage = :preparing,
  last_problem: Text? = none,
  // When its work began. That's moved on if its string is only later heard to leave float. Both its
  // duration and how long its string lasted are counted from here.
  timed_from: MonotonicTime? = none,
  // Whether the string's exhaustion would be this test's doing. That outlasts a test that's
  // stopped, since the string discharges until it's restored, and news of it may come late.
  can_fall_short: Bool = false,
  pub readonly has_tried_start: Bool = false,
  // It's been canceled or shut down, perhaps after it had ended for another reason.
  pub readonly is_called_off: Bool = false,
}
  // A test can fall short all the while that it's going on, and never once it has a result.
  claim if @stage is :leaving_float | :running {
    @timed_from is not none and @can_fall_short == (@off_float.job.kind is :capacity_test)
  }
  claim if @can_fall_short {
    @off_float.job.kind is :capacity_test
      and @timed_from is not none
      and @stage is not :preparing
      and @outcome() is not some(:completed | :fell_short(_))
  }

  claim every method { @off_float.job == old @off_float.job }
  claim every method {
    @plan.tries == old @plan.tries
      and @plan.retries == old @plan.retries
      and @plan.booked == old @plan.booked
  }
  claim every method {
    if old @is_called_off { @is_called_off }
  }
  claim every method except [try_to_restore] {
    if @stage is :returning(_, _) { old @stage is :returning(_, _) }
  }
  claim every method except [confirm_restore] {
    if @stage is :restored(_) { old @stage is :restored(_) }
  }

  claim every method except [begin, fail_to_start] { @has_tried_start == old @has_tried_start }

  // Only a try at its restore can stop that from being owed.
  claim every method except [try_to_restore, doubt_restore, note_if_new] {
    @last_problem == old @last_problem and if old @stage is :ending(_) { @stage is :ending(_) }
  }

  // Its time is only counted once it has begun, and never backdated.
  claim every method except [begin] {
    if @stage is :leaving_float | :running { old @stage is :leaving_float | :running }
  }
  claim every method except [begin, hear, follow_float] {
    if @stage is :running { old @stage is :running and @timed_from == old @timed_from }
  }

  // A booking only completes by lasting until its time is up.
  claim every method except [catch_up] {
    if @outcome() == :completed { (old self).outcome() == :completed }
  }

  // Once a booking has an outcome, that's final, unless an undecided test turns out to fall short.
  claim every method {
    if (old self).outcome() is some(outcome) {
      @outcome() == outcome or (old @can_fall_short and @outcome() is some(:fell_short(_)))
    }
  }

pub fn Started.new(take off_float: OffFloat, take plan: Plan) -> Started {
  proved require plan.has_try_left()

  claim result.plan.tries == old plan.tries + 1

  plan.count_try()
  Started { off_float, plan }
}

pub fn Started.job(self) -> read Job { @off_float.job }

// How it ended, or none while it's going on.
pub fn Started.outcome(self) -> Outcome? {
  match @stage {
    :preparing | :leaving_float | :running => none
    :ending(outcome) | :returning(outcome, _) | :restored(outcome) => outcome
  }
}

// Whether it's to be tried again once its string has been restored.
pub fn Started.will_retry(self) -> Bool {
  @outcome() is some(:interrupted(_)) and @plan.has_try_left() and not @is_called_off
}

// Whether it has ended, and its restore hasn't been tried yet.
pub fn Started.is_owed_restore(self) -> Bool { @stage is :ending(_) and @last_problem is none }

// Whether it's a test that has ended with no result, but may yet fall short.
pub fn Started.is_undecided(self) -> Bool { @can_fall_short and @outcome() is not none }

// Whether the time that's passing counts toward its duration.
pub spec fn Started.is_counting(self) -> Bool { @stage is :running }

pub fn Started.begin(edit self, plant: Plant, now: MonotonicTime) {
  claim if @is_counting() {
    @timed_from == now or ((old self).is_counting() and @timed_from == old @timed_from)
  }

  claim if @is_counting() {
    (old self).is_counting() or not plant.is_reported_on_float(@job().string)
  }

  claim @has_tried_start

  @has_tried_start = true
  if @stage is not :preparing { return }

  // A string on float is being neither discharged nor equalized, so that time doesn't count.
  @stage = if plant.is_reported_on_float(@job().string) { :leaving_float } else { :running }
  @timed_from = now
  @can_fall_short = @off_float.job.kind is :capacity_test
}

table work_of(kind: Kind) -> Str {
  :capacity_test   => "discharge"
  :equalize_charge => "charge"
}

// Only the first reason for ending counts, but a later cancel or shutdown still rules out a retry.
pub fn Started.end(edit self, outcome: Outcome) {
  proved require outcome is not :completed | :fell_short(_)

  claim @can_fall_short == old @can_fall_short
  claim if outcome is :canceled | :shut_down { not @will_retry() }

  if outcome is :canceled | :shut_down { @is_called_off = true }
  if @stage is :preparing | :leaving_float | :running { @stage = :ending(outcome) }
}

// A start action that failed, or was cut off, may still have begun the discharge.
pub fn Started.fail_to_start(edit self, outcome: Outcome, tried_at: MonotonicTime) {
  proved require outcome is :failed(_) | :shut_down

  @has_tried_start = true
  if @stage is not :preparing { return }
  @stage = :ending(outcome)
  @timed_from = tried_at
  @can_fall_short = @off_float.job.kind is :capacity_test
}

// Ends the booking if this event does, which the plant has just heard. Even a danger or a float
// that has since passed spoils it.
pub fn Started.hear(edit self, event: Event, plant: Plant, now: MonotonicTime) {
  proved require if is_loss_of_mains(event) { plant.danger_without(@job().string) is not none }

  // No booking goes on counting once its string has floated, nor a test once it has given out.
  claim if @is_counting() {
    not plant.is_reported_on_float(@job().string)
      and if @job().kind is :capacity_test { event != :exhausted(@job().string) }
  }

  // Nor is it credited with any time from before that.
  claim if @is_counting() {
    @timed_from == now or ((old self).is_counting() and @timed_from == old @timed_from)
  }

  // A string that gives out fails its test, even one that was being stopped, and no other does.
  claim (@outcome() is some(:fell_short(_)))
    == ((old self).outcome() is some(:fell_short(_))
      or (old @can_fall_short and event == :exhausted(@job().string)))

  // However early it comes, a report that its string is recharging fails a try that's going on.
  claim if (old self).outcome() is none
      and event == :recharging(@job().string)
      and plant.is_reported_on_float(@job().string) {
    @outcome() is some(:failed(_))
  }

  // No booking goes on while the load may need its string.
  claim if @stage is :preparing | :leaving_float | :running {
    plant.danger_without(@job().string) is none
  }

  // The first reason for ending stands, so a string that's back on float fails its booking, and a
  // danger can't turn that into a retry. Judging comes last, since exhaustion overrides either, and
  // a loss of mains has to stop a test before it can excuse the string.
  @follow_float(event, plant, now)
  if plant.danger_without(@job().string) is some(danger) { @end(:interrupted(danger)) }
  @judge_capacity(event, now)
}

// Begins the count once the string has left float, and fails the booking if it's back there.
fn Started.follow_float(edit self, event: Event, plant: Plant, now: MonotonicTime) {
  claim if @is_counting() {
    @timed_from == now or ((old self).is_counting() and @timed_from == old @timed_from)
  }

  is_on_float = plant.is_reported_on_float(@job().string)
  match @stage {
    :leaving_float if not is_on_float => {
      @stage = :running
      @timed_from = now
    }
    :running if is_on_float =>
      @end(:failed("the string went back on float during its {work_of(@job().kind)}"))
    :preparing | :leaving_float if event == :recharging(@job().string) => @end(
      :failed("the string was reported recharging before its {work_of(@job().kind)} had begun")
    )
    else => {}
  }
}

// This is the one place where a test falls short, whether it's going on or has been stopped. It's
// safe to pass the same run of events again.
fn Started.judge_capacity(edit self, event: Event, now: MonotonicTime) {
  proved require if is_loss_of_mains(event) { @outcome() is not none }

  claim if (old self).outcome() is not none { @stage.name == old @stage.name }
  claim (@outcome() is some(:fell_short(_)))
    == ((old self).outcome() is some(:fell_short(_))
      or (old @can_fall_short and event == :exhausted(@job().string)))

  if not @can_fall_short { return }
  if is_loss_of_mains(event) {
    @can_fall_short = false  // From now on, it may be the load that drains the string.
  } else if event == :exhausted(@job().string) {
    since = @timed_from else panic("a test that can fall short has begun")
    outcome = Outcome.fell_short(now - since)
    @can_fall_short = false
    @stage = match @stage {
      :preparing | :leaving_float | :running | :ending(_) => :ending(outcome)
      :returning(_, restored_at) => :returning(outcome, restored_at)
      :restored(_) => :restored(outcome)
    }
  }
}

fn is_loss_of_mains(event: Event) -> Bool { event is :mains_failed | :drill_began }

// Ends the booking if its time is up. Every event from before `heard_until` has been heard.
pub fn Started.catch_up(edit self, heard_until: MonotonicTime) {
  claim (@stage == :ending(:completed))
    == (old @stage == :ending(:completed)
      or (old @stage is :running
        and old @timed_from is some(since)
        and heard_until - since >= @job().duration))

  since = @timed_from else return
  if heard_until - since < @job().duration { return }
  match @stage {
    :running => @stage = :ending(:completed)
    :leaving_float =>
      @end(:failed("the string was found on float at the end of its {work_of(@job().kind)}"))
    else => {}
  }

  @can_fall_short = false  // A string that gives out after its time is up hasn't fallen short.
}

// Judges an undecided test as `hear` and `catch_up` would have, had there been a step for each of
// these answers. It's safe to pass the same ones again. A test that's going on waits for `hear`.
pub fn Started.judge_overheard(edit self, answers: [Answer]) {
  claim @stage.name == old @stage.name

  if not @is_undecided() { return }
  for answer in answers {
    for event in answer.events { @judge_capacity(event, answer.heard_at) }
    @catch_up(answer.heard_until)
  }
}

// Runs the restore action of a booking that's ending, even if the task has been canceled. Returns
// what went wrong, unless that's the same as last time.
pub fn Started.try_to_restore(edit self, limit: Duration) -> Text? {
  claim (@stage is :returning(_, _)) == (old @stage is :returning(_, _) or attempt returned none)
  claim (attempt called) == (old @stage is :ending(_))

  :ending(outcome) = @stage else return none
  problem = as_cleanup(() => attempt(@plan.restore, @job(), limit)) else {
    @stage = :returning(outcome, Clock.monotonic())
    return none
  }

  @note_if_new(problem)
}

// The controller has reported the string on float, in an answer that was asked for after the
// restore.
pub fn Started.confirm_restore(edit self) {
  claim (@stage is :restored(_)) == (old @stage is :returning(_, _) | :restored(_))

  if @stage is :returning(outcome, _) { @stage = :restored(outcome) }
}

// The controller hasn't reported the string on float. It gets some time to, and then the restore
// has failed. Returns that problem, unless it's the same as last time.
pub fn Started.doubt_restore(edit self, now: MonotonicTime, limit: Duration) -> Text? {
  :returning(outcome, since) = @stage else return none
  if now - since < limit { return none }
  @stage = :ending(outcome)
  @note_if_new("it hasn't been reported on float")
}

fn Started.note_if_new(edit self, problem: Text) -> Text? {
  if @last_problem == problem { return none }
  @last_problem = problem
  problem
}

// Lets other bookings have the string, and count on it, once it has recharged.
pub fn Started.finish(take self, edit plant: Plant) -> Sequel {
  proved require @stage is :restored(_)

  // The log gets the booking's own outcome, and only a test's result changes a string's standing.
  claim match result {
    :over(outcome) => @outcome() == outcome
    :retry(danger, _) => @outcome() == :interrupted(danger)
  }

  claim (Plant.record_test called)
    == (@job().kind is :capacity_test and @outcome() is some(:completed | :fell_short(_)))
  claim before Plant.record_test(_, name, duration, has_passed) {
    name == @job().string
      and duration == @job().duration
      and has_passed == (@outcome() == :completed)
  }

  // Only an interruption is retried, and always if the booking may be.
  claim (result is :retry(_, _))
    == (@outcome() is some(:interrupted(_))
      and @plan.tries < 1 + @plan.retries
      and not @is_called_off)

  // A retry forgets neither the earlier tries, nor any outage since the booking.
  claim if result is :retry(_, next) {
    next.tries == @plan.tries and next.retries == @plan.retries and next.booked == @plan.booked
  }

  // However a test ended, its string is taken to be discharged if its start action was tried.
  claim before Plant.put_back(_, _, may_be_discharged) {
    may_be_discharged == (@job().kind is :capacity_test and @has_tried_start)
  }

  will_retry = @will_retry()
  Started { off_float, plan, stage, has_tried_start, .. } = take self
  :restored(outcome) = stage else panic("only a restored booking is finished")
  if off_float.job.kind is :capacity_test and outcome is :completed | :fell_short(_) {
    plant.record_test(
      off_float.job.string,
      off_float.job.duration,
      has_passed: outcome is :completed,
    )
  }

  may_be_discharged = off_float.job.kind is :capacity_test and has_tried_start
  plant.put_back(off_float, may_be_discharged)
  if will_retry and outcome is :interrupted(danger) { :retry(danger, plan) } else { :over(outcome) }
}

// Gives up on the string, which stays taken. Returns its name, which someone has to be told.
pub fn Started.abandon(take self) -> Text {
  Started { off_float, .. } = take self
  off_float.abandon()
}
