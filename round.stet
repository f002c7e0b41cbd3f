// A round of restores, in which each started booking has a task of its own. See restoring.stet.
import tasks

// A round goes on for as long as any booking is taking a turn at its restore.
pub shared port Round = Turns { begin_turn, end_turn, is_over, wakeup }

pub type Turns { under_way: Size, over: tasks.Notify }

// Each booking begins with a turn.
pub fn Turns.new(bookings: Size) -> Turns {
  Turns { under_way: bookings, over: tasks.Notify.new() }
}

// Returns false if the round is over. It never resumes, since the other tasks may have left.
fn Turns.begin_turn(edit self) -> Bool {
  if @is_over() { return false }
  @under_way += 1
  true
}

fn Turns.end_turn(edit self) {
  @under_way -= 1
  if @is_over() { @over.wake_all() }
}

fn Turns.is_over(self) -> Bool { @under_way == 0 }

// What's woken when the round is over. A shared value's methods can't wait, so tasks wait on this.
fn Turns.wakeup(self) -> tasks.Notify { @over }

// Waits for this long, or until the round is over. A cancel doesn't shorten it. Returns false if a
// canceled task has used up its 5 s.
pub fn pause_between_turns(pause: Duration) -> Bool {
  as_cleanup(() => {
    _ = Round.wakeup().wait_until(pause, () => Round.is_over())
    not tasks.is_canceled()
  })
}

// Any wait ends when its task is canceled, so this needs no time limit.
pub fn wait_until_over_or_canceled() { _ = Round.wakeup().wait_until(() => Round.is_over()) }
