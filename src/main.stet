// The command: reads a hunt, simulates its testing and prints the coordinator's report.
import cli
import io
import system
import ./coordinator { Coordinator }
import ./hunt { Positive }
import ./hunt_file
import ./ledger { Ledger }
import ./network { Faults, Percent }
import ./report { report }
import ./simulation { Conditions }
import ./timeline

// No test is given out except by `tick`, whose claims say who may get it.
claim never uses Ledger.open except [Coordinator.tick]

// Simulates a volunteer panel testing a puzzle hunt's drafts over an unreliable network.
data Options {
  hunt: cli.FileOrDash,     // the hunt, as JSON
  timeline: Bool,           // print each event before the report
  spoilers: Bool,           // list who is spoiled for each puzzle, and why
  seed: Int = 1,            // the same seed gives the same run
  loss: Percent = 20,       // percent of messages that are lost
  duplicate: Percent = 10,  // percent of the rest that arrive twice
  delay: Positive = 5,      // the most minutes that a message takes
  silence: Percent = 5,     // times that a device goes silent per 100 hours in touch
  abandon: Percent = 15,    // percent of tests that their solvers walk away from
}

Options is cli.Cli { hunt as "HUNT" }

fn Options.conditions(self) -> Conditions {
  Conditions {
    faults: Faults { loss: @loss, duplication: @duplicate, max_delay: @delay },
    silence: @silence,
    abandonment: @abandon,
  }
}

fn complain(exit_code: u8, message: Str) -> u8 {
  io.report(exit_code, "fresh-eyes: {system.unquoted_line(message)}")
}

fn main() -> u8 {
  options = cli.read<Options>("fresh-eyes") catch e { return cli.report(e) }
  bytes = io.reader_or_stdin(options.hunt.path()).read_all() catch e { return complain(2, "{e}") }
  hunt = hunt_file.parse(bytes) catch e { return complain(1, "{e}") }

  ended = simulation.run(hunt, options.conditions(), options.seed, (now, volunteer, event) => {
    if options.timeline and timeline.line(hunt, now, volunteer, event) is some(line) {
      Console.print(line)
    }
  })

  network = ended.network
  messages = network.sent.with_noun("message", "messages")
  traffic = "{messages} sent: {network.lost.with_commas()} lost, {network.duplicated.with_commas()} duplicated"
  Console.print(report(ended.coordinator.ledger, options.spoilers) + traffic)
  0
}
