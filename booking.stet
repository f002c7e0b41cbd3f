part of upstest

pub data Booking {
  kind: Kind,
  string: Text,
  due: Moment,         // It starts as soon as it may, from this time on.
  duration: Duration,  // How long the discharge or the charge lasts.
  isolate: Action = job => isolate(job),
  start: Action = job => start(job),
  // This is run whenever `isolate` has been, even if that failed, and is repeated until it
  // has succeeded and the controller reports the string on float.
  restore: Action = job => restore(job),
  retries: Int = 0,  // How many more times it may start, if it's interrupted.
}

pub type BookingError = unknown_string(Text) | no_duration | negative_retries

pub BookingError is Shown {
  fn text(self) -> Text {
    match self {
      :unknown_string(name) => "there's no string named {name}"
      :no_duration => "a booking's duration has to be above zero"
      :negative_retries => "a booking's retries can't be negative"
    }
  }
}
