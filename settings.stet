part of upstest

pub data Settings {
  strings: List<Text>,  // The names that the power controller uses.
  // How many other strings have to be floating and healthy during a booking.
  minimum_floating: Int,
}

pub type SettingsError = duplicate_string(Text) | minimum_out_of_range

pub SettingsError is Shown {
  fn text(self) -> Text {
    match self {
      :duplicate_string(name) => "the string {name} is listed twice"
      :minimum_out_of_range =>
        "minimum_floating has to be at least 1, and less than the number of strings"
    }
  }
}

fn Settings.validate(self) fails SettingsError {
  var names = Set<Text>()
  for name in @strings {
    if not names.add(name) { fail :duplicate_string(name) }
  }

  // Any lower would leave the load unprotected, and with any higher no booking could ever start.
  if not (1 <= @minimum_floating < @strings.size) { fail :minimum_out_of_range }
}
