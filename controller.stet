part of upstest

// The UPS's power controller. A provider has to carry out commands in the order they were given, or
// not at all, since an `isolate` that arrived after its `restore` would leave a string off float.
pub port PowerController {
  // Returns all the events so far, in order, apart from the first `count`. So a lost answer loses
  // no outage. The first events give the state at startup. The same count may be asked for again,
  // even by several tasks at once, and a request that's no longer needed is canceled. The count
  // never goes down during a `run`, but each `run` begins at 0, so a provider that forgets the
  // events before `count` can only serve one.
  events_after(count: Size) within 10s -> events(List<Event>) | down

  isolate(job: Job) within 30s -> done | refused(Text)

  // These two return once the work has begun. It has to go on until `restore`, with the string
  // reported off float, unless a discharge ends with the string reported as exhausted.
  start_discharge(job: Job) within 30s -> done | refused(Text)
  start_equalize(job: Job) within 30s -> done | refused(Text)

  // Stops any discharge or charge, and puts the string back on float. It may be repeated, or be
  // given a string that was never isolated. The booking isn't over until the string's latest report
  // is `floating` or `recharging`.
  restore(job: Job) within 30s -> done | refused(Text)
}

// These three are a booking's actions unless it has others, which may call them. Each
// succeeds only if the controller has confirmed its command.
pub fn isolate(job: Job) fails ActionFailed uses PowerController {
  claim succeeds == (PowerController.isolate(job) returned :done)

  match PowerController.isolate(job) {
    :done => {}
    :refused(reason) => fail ActionFailed { reason }
    :timed_out | :canceled | :malformed | :cut_short(_) => fail no_answer()
  }
}

pub fn start(job: Job) fails ActionFailed uses PowerController {
  claim succeeds
    == (PowerController.start_discharge(job) returned :done
      or PowerController.start_equalize(job) returned :done)
  claim before PowerController.start_discharge(_) { job.kind is :capacity_test }
  claim before PowerController.start_equalize(_) { job.kind is :equalize_charge }

  match job.kind {
    :capacity_test => match PowerController.start_discharge(job) {
      :done => {}
      :refused(reason) => fail ActionFailed { reason }
      :timed_out | :canceled | :malformed | :cut_short(_) => fail no_answer()
    }
    :equalize_charge => match PowerController.start_equalize(job) {
      :done => {}
      :refused(reason) => fail ActionFailed { reason }
      :timed_out | :canceled | :malformed | :cut_short(_) => fail no_answer()
    }
  }
}

pub fn restore(job: Job) fails ActionFailed uses PowerController {
  claim succeeds == (PowerController.restore(job) returned :done)

  match PowerController.restore(job) {
    :done => {}
    :refused(reason) => fail ActionFailed { reason }
    :timed_out | :canceled | :malformed | :cut_short(_) => fail no_answer()
  }
}

fn no_answer() -> ActionFailed {
  ActionFailed { reason: "the power controller didn't confirm it" }
}
