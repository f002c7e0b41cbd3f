// Fakes for the tests of programs that use this package. A test that says `with upstest` gets a
// controller with the strings A, B and C, and a logbook.
import sim

with PowerController = replaceable(FakeController.new(["A", "B", "C"]))
with Logbook = replaceable(FakeLogbook {})

const refusal = "the fake controller refused"

pub type StringState = floating | isolated | discharging | equalizing

// A UPS that obeys each command at once. It doesn't model charge, so a string is reported floating
// as soon as it's restored, unless you call `answer_restores_with_recharging`. To have it refuse a
// command, use that operation's `answer_next`. In a simulation, it also refuses commands and goes
// down by itself.
pub shared type FakeController {
  pub readonly states: Map<Text, StringState>,
  // Each command that it has been given, as in "isolate A".
  pub readonly commands: List<Text> = [],
  events: List<Event>,
  reports_recharging: Bool = false,
}

// The mains is on, and every string is floating and healthy.
pub fn FakeController.new(strings: [Text]) -> FakeController {
  var events: List<Event> = [:mains_on]
  for name in strings { events.extend([:floating(name), :healthy(name)]) }
  states = Map<Text, StringState>.of(strings, name => (name, StringState.floating))
  FakeController { states, events }
}

// Reports an event, as in `PowerController.report(:mains_failed)`.
pub fn FakeController.report(edit self, take event: Event) { @events.push(event) }

// From now on, a restored string is reported recharging, until you report it floating. Its state is
// still `floating`, since it's on the float charger.
pub fn FakeController.answer_restores_with_recharging(edit self) { @reports_recharging = true }

pub fn FakeController.is_all_floating(self) -> Bool {
  @states.all((_, state) => state is :floating)
}

// Moves a string to another state, unless it isn't in the one that's needed for that.
fn FakeController.obey(
  edit self,
  command: Str,
  name: Str,
  needs: StringState?,
  to: StringState,
) -> Bool {
  @commands.push("{command} {name}")
  if sim.should_fail(command) { return false }
  state = @states.get(name) else return false
  if needs is not none and needs != state { return false }
  @states[name] = to

  // This goes by the latest report and not by the state, since a test may have made its own.
  on_float: Event = if @reports_recharging { :recharging(name) } else { :floating(name) }
  report: Event = if to is :floating { on_float } else { :off_float(name) }
  latest = @events.last_where(event => {
    event is :floating(string) | :recharging(string) | :off_float(string) and string == name
  })

  if latest != report { @events.push(report) }
  true
}

pub FakeController is PowerController {
  fn events_after(self, count: Size) -> PowerController.events_after {
    if sim.should_fail("events") { return :down }
    :events(copy @events[count..])
  }

  fn isolate(edit self, job: Job) -> PowerController.isolate {
    if @obey("isolate", job.string, :floating, :isolated) { :done } else { :refused(refusal) }
  }

  fn start_discharge(edit self, job: Job) -> PowerController.start_discharge {
    if @obey("discharge", job.string, :isolated, :discharging) { :done } else { :refused(refusal) }
  }

  fn start_equalize(edit self, job: Job) -> PowerController.start_equalize {
    if @obey("equalize", job.string, :isolated, :equalizing) { :done } else { :refused(refusal) }
  }

  fn restore(edit self, job: Job) -> PowerController.restore {
    if @obey("restore", job.string, none, :floating) { :done } else { :refused(refusal) }
  }
}

pub shared type FakeLogbook { pub entries: List<Entry> = [] }

pub FakeLogbook is Logbook {
  fn record(edit self, entry: Entry) { @entries.push(entry) }
}

// All that's been logged of one booking, in order.
pub fn FakeLogbook.news(self, id: BookingId) -> List<News> {
  @entries.filter(entry => entry.job.id == id).map(entry => entry.news)
}

// How a booking ended. It's none if it hasn't, and also if it was abandoned, which `news` shows.
pub fn FakeLogbook.outcome(self, id: BookingId) -> Outcome? {
  :ended(outcome) = try @news(id).last() else return none
  outcome
}
