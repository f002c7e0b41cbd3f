part of upstest

// Where the scheduler writes what happens to each booking.
pub port Logbook {
  record(entry: Entry)
}

pub data Entry { at: Moment, job: Job, news: News }

pub type News =
  | booked
  | waiting(Obstacle)  // It's due, but can't start yet.
  | started
  | restore_failed(Text)  // It will be tried again.
  | retrying(Obstacle)  // It was interrupted. Its string has been restored, and it's waiting again.
  | ended(Outcome)  // If it had started, its string has been restored.
  | abandoned(Outcome)  // `run` ended, and couldn't restore its string.

pub Entry is Shown {
  fn text(self) -> Text {
    news = match @news {
      :booked => "booked for {@job.due}"
      :waiting(obstacle) => "waiting: {obstacle.description}"
      :started => "started"
      :restore_failed(problem) => "couldn't restore the string: {problem}"
      :retrying(danger) => "will be tried again, after it was interrupted: {danger.description}"
      :ended(outcome) => describe(outcome)
      :abandoned(outcome) => "{describe(outcome)}, and the string may still be off float"
    }

    "{@at} {@job}: {news}"
  }
}

fn describe(outcome: Outcome) -> Text {
  match outcome {
    :completed => "completed"
    :fell_short(lasted) => "fell short: the string was exhausted after {lasted}"
    :failed(problem) => "failed: {problem}"
    :interrupted(danger) => "interrupted: {danger.description}"
    :dropped => "dropped: the strings haven't floated for 24 hours since an outage"
    :canceled => "canceled"
    :shut_down => "ended by the scheduler's shutdown"
  }
}

// A logbook that writes each entry as a line of the program's log.
pub data PlainLog {}

pub PlainLog is Logbook {
  fn record(self, entry: Entry) uses Log { Log.line("{entry}") }
}

fn log(job: Job, news: News) { Logbook.record(Entry { at: Clock.now(), job, news }) }
