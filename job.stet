// The facts of a booking that has been accepted, as its actions and the log are given them.

pub type BookingId = distinct Int

pub table Kind    | description: Str {
  capacity_test   | "capacity test"
  equalize_charge | "equalize charge"
}

pub data Job { id: BookingId, kind: Kind, string: Text, due: Moment, duration: Duration }

pub Job is Shown {
  fn text(self) -> Text {
    "booking {Int(@id)} ({@kind.description} of string {@string})"
  }
}
