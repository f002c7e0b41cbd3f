// What the controller says while strings are being restored, when the scheduler can't listen to it.
// A test that's been stopped is judged on this, since its string discharges until it's restored.
import tasks
import ./event { Event }

// These events were first heard at `heard_at`, and with them all that came before `heard_until`.
pub data Answer { events: List<Event>, heard_at: MonotonicTime, heard_until: MonotonicTime }

pub shared port Overheard = Record { note, answers, close, is_closed, wakeup }

pub type Record {
  noted: List<Answer> = [],
  event_count: Size = 0,
  is_open: Bool = true,
  closed: tasks.Notify,
}

pub fn Record.new() -> Record { Record { closed: tasks.Notify.new() } }

// Every request has to be for the events after the same count. An answer with nothing new only
// extends the last one, so a long wait takes no more memory.
fn Record.note(edit self, events: [Event], asked_at: MonotonicTime, answered_at: MonotonicTime) {
  if events.size <= @event_count and edit @noted.last() is some(last) {
    last.heard_until = max(last.heard_until, asked_at)
    return
  }

  @noted.push(Answer {
    events: events[@event_count..],
    heard_at: answered_at,
    heard_until: asked_at,
  })

  @event_count = events.size
}

fn Record.answers(self) -> List<Answer> { @noted }

// Says that the restores are over.
fn Record.close(edit self) {
  @is_open = false
  @closed.wake_all()
}

fn Record.is_closed(self) -> Bool { not @is_open }

// What's woken when it's closed. A shared value's methods can't wait, so tasks wait on this.
fn Record.wakeup(self) -> tasks.Notify { @closed }

// Any wait ends when its task is canceled, so this needs no time limit.
pub fn wait_until_closed_or_canceled() {
  _ = Overheard.wakeup().wait_until(() => Overheard.is_closed())
}
