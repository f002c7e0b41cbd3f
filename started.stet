// A booking from when it takes its string off float until that's been restored.
import ./action { Action, attempt }
import ./job { Job }
import ./plant { Event, Obstacle, OffFloat, Plant }

pub type Outcome =
  | completed  // It ran for its whole duration. For a capacity test, that's a pass.
  | fell_short(Duration)  // The string was exhausted after this long, so it failed its test.
  | failed(Text)  // It couldn't be carried out, which says nothing of the string's capacity.
  | interrupted(Obstacle)  // The load may have needed the string back.
  | dropped  // The test never started, as the strings hadn't recovered from an outage.
  | canceled  // Someone called `cancel`.
  | shut_down  // `run` ended first, or its task was canceled.

pub type Stage = preparing | running(MonotonicTime) | ending(Outcome) | restored(Outcome)

// This has to be finished, as the OffFloat in it does.
pub unique type Started {
  off_float: OffFloat,
  restore: Action,
  pub readonly stage: Stage = :preparing,
  last_problem: Text? = none,
}
  claim every method { @off_float.job == old @off_float.job }
  claim every method except [try_to_restore] {
    if @stage is :restored(_) { old @stage is :restored(_) }
  }

pub fn Started.new(take off_float: OffFloat, take restore: Action) -> Started {
  Started { off_float, restore }
}

pub fn Started.job(self) -> read Job { @off_float.job }

pub fn Started.begin(edit self, now: MonotonicTime) {
  if @stage is :preparing { @stage = :running(now) }
}

// Only the first reason for ending counts.
pub fn Started.end(edit self, outcome: Outcome) {
  if @stage is :preparing | :running(_) { @stage = :ending(outcome) }
}

// Ends the booking if this event does. Even a danger that has since passed spoils a test.
pub fn Started.hear(edit self, event: Event, plant: Plant, now: MonotonicTime) {
  if @stage is :running(since)
      and @job().kind is :capacity_test
      and event == :exhausted(@job().string) {
    @end(:fell_short(now - since))
  }

  if plant.danger_without(@job().string) is some(danger) { @end(:interrupted(danger)) }
}

// Ends the booking if its time is up. Every event from before `heard_until` has been heard.
pub fn Started.catch_up(edit self, plant: Plant, heard_until: MonotonicTime) {
  :running(since) = @stage else return
  if heard_until - since < @job().duration { return }

  // A string that wasn't discharging would last for any time, so that's no pass.
  if @job().kind is :capacity_test and plant.is_reported_floating(@job().string) {
    @end(:failed("the string was found on float at the end of its discharge"))
  } else {
    @end(:completed)
  }
}

// Runs the restore action of a booking that's ending, even if the task has been canceled. Returns
// what went wrong, unless that's the same as last time.
pub fn Started.try_to_restore(edit self, limit: Duration) -> Text? {
  claim (@stage is :restored(_)) == (old @stage is :restored(_) or attempt returned none)

  :ending(outcome) = @stage else return none
  problem = as_cleanup(() => attempt(@restore, @job(), limit)) else {
    @stage = :restored(outcome)
    return none
  }

  if @last_problem == problem { return none }
  @last_problem = problem
  problem
}

// Lets other bookings have the string, and count on it.
pub fn Started.finish(take self, edit plant: Plant) -> Outcome {
  proved require @stage is :restored(_)

  Started { off_float, stage, .. } = take self
  :restored(outcome) = stage else panic("only a restored booking is finished")
  if off_float.job.kind is :capacity_test and outcome is :completed | :fell_short(_) {
    plant.record_test(off_float.job.string, has_passed: outcome is :completed)
  }

  plant.put_back(off_float)
  outcome
}

// Gives up on the string, which stays taken. Returns its name, which someone has to be told.
pub fn Started.abandon(take self) -> Text {
  Started { off_float, .. } = take self
  off_float.abandon()
}
