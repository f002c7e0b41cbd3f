// A few seconds in the life of a pretend UPS. A real program's provider would talk to the hardware,
// and its bookings would last for hours.
import upstest { Booking, Event, Job, Logbook, PlainLog, PowerController, Settings }

const strings: List<Text> = ["A", "B", "C"]

// Lets the demo pull the plug.
port Mains {
  report(event: Event)
}

shared type PretendUps { events: List<Event> }

fn PretendUps.new() -> PretendUps {
  var events: List<Event> = [:mains_on]
  for name in strings { events.extend([:floating(name), :healthy(name)]) }
  PretendUps { events }
}

PretendUps is Mains {
  fn report(edit self, event: Event) { @events.push(event) }
}

PretendUps is PowerController {
  fn events_after(self, count: Size) -> PowerController.events_after {
    :events(copy @events[count..])
  }

  fn isolate(edit self, job: Job) -> PowerController.isolate {
    @events.push(:off_float(job.string))
    :done
  }

  fn start_discharge(self, _job: Job) -> PowerController.start_discharge { :done }
  fn start_equalize(self, _job: Job) -> PowerController.start_equalize { :done }

  fn restore(edit self, job: Job) -> PowerController.restore {
    @events.push(:floating(job.string))
    :done
  }
}

fn main() {
  settings = Settings { strings, minimum_floating: 2, poll_interval: 100ms }
  with PowerController, Mains = PretendUps.new(), Logbook = PlainLog {} {
    upstest.run(settings, (edit scheduler) => {
      now = Clock.now()

      // Only one string can be spared, so B has to wait for A.
      _ = scheduler.book(Booking { kind: :capacity_test, string: "A", due: now, duration: 1s })
      _ = scheduler.book(Booking { kind: :equalize_charge, string: "B", due: now, duration: 5s })
      _ = scheduler.book(Booking { kind: :capacity_test, string: "C", due: now + 3s, duration: 1s })
      scheduler.run_for(2s)

      // The outage interrupts B's charge, and C's test is dropped when it falls due.
      Mains.report(:mains_failed)
      scheduler.run_for(500ms)
      Mains.report(:mains_on)
      scheduler.run_for(1s)
    })
  }
}
