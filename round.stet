// A round of restores, in which each started booking has a task of its own.
import tasks

// A round goes on for as long as any booking is taking a turn at its restore.
pub shared port Round = Turns { begin_turn, end_turn, is_over, key }

pub type Turns { under_way: Size, over: tasks.Notify }

// Each booking begins with a turn.
pub fn Turns.new(bookings: Size) -> Turns {
  Turns { under_way: bookings, over: tasks.Notify.new() }
}

// Returns false if the round is over. It never resumes, since the other tasks may have left.
fn Turns.begin_turn(edit self) -> Bool {
  if @is_over() { return false }
  @under_way += 1
  true
}

fn Turns.end_turn(edit self) {
  @under_way -= 1
  if @is_over() { @over.wake_all() }
}

fn Turns.is_over(self) -> Bool { @under_way == 0 }

fn Turns.key(self) -> tasks.Notify { @over }

// Begins another turn after this pause, and returns true, unless the round is over first or a
// canceled task has used up its 5 s.
pub fn next_turn_after(pause: Duration) -> Bool {
  has_time = as_cleanup(() => {
    _ = Round.key().wait_until(pause, () => Round.is_over())
    not tasks.is_canceled()
  })

  has_time and Round.begin_turn()
}

// Begins another turn, and returns true, if the task is canceled before the round is over.
pub fn next_turn_if_canceled() -> Bool {
  _ = Round.key().wait_until(forever, () => Round.is_over())
  Round.begin_turn()
}
