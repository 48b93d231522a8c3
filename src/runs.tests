// The ways that tests run a whole scenario.
import ./events { Event }
import ./network { PacketCounts }
import ./parser
import ./protocol { Time }
import ./report
import ./scenario { Scenario }
import ./simulation { Simulation }

pub fn report_of(input: Str) -> Text {
  (scenario, names) = parser.parse(input)
  report.run(scenario, names)
}

// All that happened in a run and when, and its packet counts.
pub data Recording { events: List<(Time, Event)>, packets: PacketCounts }

pub fn record(scenario: Scenario) -> Recording {
  var simulation = Simulation(scenario), seen = List<(Time, Event)>()
  while simulation.advance() is some(events) {
    for event in events { seen.push((simulation.now, event)) }
  }

  Recording { events: seen, packets: simulation.network.counts }
}
