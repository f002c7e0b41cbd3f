part of upstest

pub data Settings {
  strings: List<Text>,  // The names that the power controller uses.
  // How many other strings have to be floating and healthy during a booking.
  minimum_floating: Int,
  poll_interval: Duration = 1s,
  // An action that takes longer is interrupted, and has failed. So has a restore whose string
  // isn't reported on float within this time of its end.
  action_limit: Duration = 1m,
  // How long `run` goes on trying to restore strings at its end. It doesn't cut off an action
  // that's running. A canceled task only gets 5 s.
  shutdown_limit: Duration = forever,
  // How long a string has to be on float after a test or a report that it's exhausted, with the
  // mains on and without a break, before anything relies on it.
  recharge_time: Duration = 0s,
}

pub type SettingsError =
  | duplicate_string(Text)
  | minimum_out_of_range
  | time_not_positive
  | negative_recharge_time

pub SettingsError is Shown {
  fn text(self) -> Text {
    match self {
      :duplicate_string(name) => "the string {name} is listed twice"
      :minimum_out_of_range =>
        "minimum_floating has to be at least 1, and less than the number of strings"
      :time_not_positive => "poll_interval and action_limit have to be above zero"
      :negative_recharge_time => "recharge_time can't be negative"
    }
  }
}

fn Settings.validate(self) fails SettingsError {
  var names = Set<Text>()
  for name in @strings {
    if not names.add(name) { fail :duplicate_string(name) }
  }

  // Any lower would leave the load unprotected, and with any higher no booking could ever start.
  if not (1 <= @minimum_floating < @strings.size) { fail :minimum_out_of_range }
  if @poll_interval <= 0s or @action_limit <= 0s { fail :time_not_positive }
  if @recharge_time < 0s { fail :negative_recharge_time }
}
