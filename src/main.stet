// school-funding POLICY SCHOOLS
//
// Fits a school funding formula to a budget, and prints the grants with their explanations.

import cli
import io
import system
import ./allocation
import ./baseline
import ./explanation
import ./formula { School }
import ./numerals
import ./policy { Policy }
import ./ratio { from_cents, whole }
import ./schools
import ./summary

// Fits a school funding formula to a budget, by capping gains to pay for protection from losses.
data Options {
  policy: cli.File,   // JSON with the budget, the maximum loss, the weights and the allowances
  schools: cli.File,  // CSV with each school's enrollments and last year's grant
}

Options is cli.Cli { policy as "POLICY", schools as "SCHOOLS" }

table Ending  | exit_code: u8 {
  allocated   | 0
  shortfall   | 1
  bad_input   | 2
  output_lost | 3
}

data BadInput { message: Text }
data Report { text: Text, ending: Ending }

fn read_file(file: cli.File) -> Text {
  io.read_text(file.path()) catch e { fail BadInput { message: "{file.text()}: {e.reason}" } }
}

fn run(options: Options) -> Report {
  // The report is on just what the two files were read as.
  claim before report_on(roll, rules) {
    (last policy.read returned as_read and identical(rules, as_read))
      and (last schools.read(_, under) returned listed
        and identical(under, rules)
        and roll == listed)
  }

  policy_text = read_file(options.policy)
  rules = policy.read(policy_text) catch bad {
    fail BadInput { message: "{options.policy.text()}: {bad.message}" }
  }

  schools_text = read_file(options.schools)
  roll = schools.read(schools_text, rules) catch bad {
    fail BadInput { message: "{options.schools.text()}: line {bad.line}: {bad.message}" }
  }

  report_on(roll, rules)
}

// These claims restate the main rules from what was read to what's handed to the report, so that
// they cover the calls in between.
fn report_on(roll: [School], rules: Policy) -> Report {
  // The accounts are the policy's. They add up to its budget, and its reserve isn't spent.
  claim before summary.of_allocation(outcome, positions, terms) {
    rules.sets(terms)
      and terms.puts_all(roll, positions)
      and from_cents(100 * outcome.total() + outcome.reserve_cents.value())
        .equals(rules.budget.value())
      and rules.reserve.value().is_at_most(from_cents(outcome.reserve_cents.value()))
  }

  // What's reported is just what `allocate` gave on those terms, so its claims on the cap hold too.
  claim before summary.of_allocation(outcome, positions, terms) {
    last allocation.allocate(given_positions, given_terms) returned allocated
      and given_positions == positions
      and given_terms == terms
      and outcome == allocated
  }

  // No school loses more than the policy's maximum for each student, from its baseline.
  claim before summary.of_allocation(outcome, _, _) {
    outcome.grants.size == roll.size and every at, school in roll {
      baseline.exact(school)
        .plus(rules.max_loss_per_student.value().negated().times(school.students.value()))
        .is_at_most(whole(outcome.grants[at].value()))
    }
  }

  // No school gets more than the policy's maximum for each student, unless it's on its floor.
  claim before summary.of_allocation(outcome, positions, _) {
    if rules.max_grant_per_student is some(max_grant) {
      outcome.grants.size == roll.size
        and positions.size == roll.size
        and every at, school in roll {
          whole(outcome.grants[at].value())
              .is_at_most(max_grant.value().times(school.students.value()))
            or outcome.grants[at].value() == positions[at].floor.value()
        }
    }
  }

  // Whatever the cap, a new school gets its entitlement to the nearest dollar, and a closed one
  // gets nothing.
  claim before summary.of_allocation(outcome, _, _) {
    outcome.pays_new_and_closed(roll, rules.base_per_student.value())
  }

  // Schools with the same figures get the same grant.
  claim before summary.of_allocation(outcome, _, _) { outcome.pays_like_schools_alike(roll) }

  // The shortfall is what the policy's budget lacks, to pay for the floors and its reserve.
  claim before summary.of_shortfall(shortfall, positions, terms) {
    rules.sets(terms)
      and terms.puts_all(roll, positions)
      and shortfall.cents.value() > 0
      and terms.budget_cents.value() + shortfall.cents.value()
        == 100 * positions.sum(position => position.floor.value()) + terms.set_aside_cents.value()
  }

  // Each school is explained once and in order, with the grant and the cap that the summary
  // counted.
  claim before explanation.of_grant(school, _, _, cap, grant) {
    any summary.of_allocation(outcome, _, _) returned _ {
      explanation.of_grant.calls.size < roll.size
        and school == roll[explanation.of_grant.calls.size]
        and grant == outcome.grants[explanation.of_grant.calls.size]
        and cap == outcome.cap?.published
    }
  }

  claim explanation.of_grant.calls.size == if result.ending is :allocated { roll.size } else { 0 }

  // Whatever was read, there's a report, as long as `big` gets a gcd right.
  claim terminates
  claim never panics except ["deep recursion", numerals.common_factor]

  terms = rules.terms()
  positions = allocation.positions_of(roll, terms)
  outcome = allocation.allocate(positions, terms) catch shortfall {
    var text = summary.of_shortfall(shortfall, positions, terms)
    for at, school in roll {
      text.add("\n{explanation.of_floor(school, positions[at], terms)}")
    }

    return Report { text, ending: :shortfall }
  }

  proof allocation.no_cap_touches_new_or_closed(outcome, roll, positions, terms)
  proof allocation.like_schools_are_paid_alike(outcome, roll, positions, terms)
  cap = outcome.cap?.published
  var text = summary.of_allocation(outcome, positions, terms)
  for at, school in roll {
    text.add("\n{explanation.of_grant(school, positions[at], terms, cap, outcome.grants[at])}")
  }

  Report { text, ending: :allocated }
}

fn stop(ending: Ending, message: Str) -> u8 {
  io.report(ending.exit_code, "school-funding: {system.unquoted_line(message)}")
}

fn main() -> u8 {
  options = cli.read<Options>("school-funding") catch e { return cli.report(e) }
  report = run(options) catch bad { return stop(:bad_input, bad.message) }
  io.with_stdout(add => add(report.text)) catch e {
    return stop(:output_lost, "the report is incomplete: {e}")
  }

  report.ending.exit_code
}
