part of upstest

// Where the scheduler writes what happens to each booking.
pub port Logbook {
  record(entry: Entry)
}

pub data Entry { at: Moment, job: Job, news: News }

pub type News = booked | waiting(Obstacle) | started | ended(Outcome)

pub Entry is Shown {
  fn text(self) -> Text {
    news = match @news {
      :booked => "booked for {@job.due}"
      :waiting(obstacle) => "waiting: {obstacle.description}"
      :started => "started"
      :ended(:completed) => "completed"
      :ended(:failed(problem)) => "failed: {problem}"
      :ended(:interrupted(danger)) => "interrupted: {danger.description}"
      :ended(:dropped) => "dropped: the strings haven't floated for 24 hours since an outage"
      :ended(:shut_down) => "ended by the scheduler's shutdown"
    }

    "{@at} {@job}: {news}"
  }
}

// A logbook that writes each entry as a line of the program's log.
pub data PlainLog {}

pub PlainLog is Logbook {
  fn record(self, entry: Entry) uses Log { Log.line("{entry}") }
}

fn log(job: Job, news: News) { Logbook.record(Entry { at: Clock.now(), job, news }) }
