// school-funding POLICY SCHOOLS
//
// Fits a school funding formula to a budget, and prints the grants with their explanations.

import cli
import io
import system
import ./allocation { Terms }
import ./explanation
import ./formula { School }
import ./policy
import ./schools
import ./summary

// Fits a school funding formula to a budget, by capping gains to pay for protection from losses.
data Options {
  policy: cli.File,   // JSON with the budget, the maximum loss, the weights and the allowances
  schools: cli.File,  // CSV with each school's enrollments and last year's grant
}

Options is cli.Cli { policy as "POLICY", schools as "SCHOOLS" }

table Ending  | exit_code: u8 {
  allocated   | 0
  shortfall   | 1
  bad_input   | 2
  output_lost | 3
}

data BadInput { message: Text }
data Report { text: Text, ending: Ending }

fn read_file(file: cli.File) -> Text {
  io.read_text(file.path()) catch e { fail BadInput { message: "{file.text()}: {e.reason}" } }
}

fn run(options: Options) -> Report {
  policy_text = read_file(options.policy)
  rules = policy.read(policy_text) catch bad {
    fail BadInput { message: "{options.policy.text()}: {bad.message}" }
  }

  schools_text = read_file(options.schools)
  roll = schools.read(schools_text, rules) catch bad {
    fail BadInput { message: "{options.schools.text()}: line {bad.line}: {bad.message}" }
  }

  report_on(roll, rules.terms())
}

fn report_on(roll: [School], terms: Terms) -> Report {
  positions = allocation.positions_of(roll, terms)
  outcome = allocation.allocate(positions, terms) catch shortfall {
    var text = summary.of_shortfall(shortfall, positions, terms)
    for at, school in roll {
      text.add("\n{explanation.of_floor(school, positions[at], terms)}")
    }

    return Report { text, ending: :shortfall }
  }

  cap = outcome.cap?.published
  var text = summary.of_allocation(outcome, positions, terms)
  for at, school in roll {
    text.add("\n{explanation.of_grant(school, positions[at], terms, cap, outcome.grants[at])}")
  }

  Report { text, ending: :allocated }
}

fn stop(ending: Ending, message: Str) -> u8 {
  io.report(ending.exit_code, "school-funding: {system.unquoted_line(message)}")
}

fn main() -> u8 {
  options = cli.read<Options>("school-funding") catch e { return cli.report(e) }
  report = run(options) catch bad { return stop(:bad_input, bad.message) }
  io.with_stdout(add => add(report.text)) catch e {
    return stop(:output_lost, "the report is incomplete: {e}")
  }

  report.ending.exit_code
}
