// Runs the actions that a booking holds, so that nothing they do can take the scheduler down.
import tasks
import ./job { Job }

pub type Action = later fn(Job) fails ActionFailed

pub data ActionFailed { reason: Text }

// Returns what went wrong, or none if the action was carried out.
pub fn attempt(action: Action, job: Job, limit: Duration) -> Text? {
  // A deadline only ends waits, so it takes a limit on CPU time to stop an action that never waits.
  limits = tasks.Limits { cpu: :total(limit) }
  ending = tasks.within(limit, () => tasks.isolated(limits: limits, () => action(job))) catch e {
    return match e {
      ActionFailed(failed) => failed.reason
      tasks.StopReport(report) => "{report}"
    }
  }

  // An action that returns once its waits have been interrupted may have done only part of its
  // work.
  if ending is :cut_short(_) { "it was cut short" } else { none }
}
