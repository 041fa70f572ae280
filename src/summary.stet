// The top of the report: where the budget went, and the cap.

import unicode
import ./allocation { Allocation, Cap, Shortfall, Terms, sum }
import ./numerals { dollars, dollars_from_cents, exact_dollars, whole_dollars }
import ./position { Position }
import ./transfers { Tally }

const grant_rule = """
  A school gets its entitlement, or its capped amount if that is less, to the
  nearest dollar (a half goes up). It gets its floor if that is more.

  """

pub fn of_allocation(outcome: Allocation, positions: [Position], terms: Terms) -> Text {
  proved require outcome.follows_its_cap(positions)
  claim before describe_transfers(moved) {
    last transfers.between(grants, counted, cap) returned totals
      and grants == outcome.grants
      and counted == positions
      and cap?.value() == outcome.cap?.published.value()
      and moved == totals
  }

  accounts = amounts([
    ["Budget", dollars_from_cents(terms.budget_cents)],
    [
      "Grants to {positions.size.with_noun("school", "schools")}",
      whole_dollars(sum(outcome.grants)),
    ],
    ["Reserve", dollars_from_cents(outcome.reserve_cents)],
    ["  set aside", dollars_from_cents(terms.set_aside_cents)],
    ["  unspent", dollars_from_cents(outcome.reserve_cents.sub(terms.set_aside_cents))],
  ])

  per_student = outcome.cap?.published.per_student()
  moved = transfers.between(outcome.grants, positions, per_student)
  [
    accounts,
    describe_cap(outcome.cap, terms),
    describe_transfers(moved),
    describe_rule(terms, moved),
  ].join("\n")
}

pub fn of_shortfall(shortfall: Shortfall, positions: [Position], terms: Terms) -> Text {
  floors = sum(positions.map(position => position.floor))
  accounts = amounts([
    ["Floors of {positions.size.with_noun("school", "schools")}", whole_dollars(floors)],
    ["Reserve set aside", dollars_from_cents(terms.set_aside_cents)],
    ["Budget", dollars_from_cents(terms.budget_cents)],
    ["Shortfall", dollars_from_cents(shortfall.cents)],
  ])

  "The protected floors are unaffordable, so no grants are made.\n\n{accounts}"
}

fn describe_rule(terms: Terms, moved: [Tally]) -> Text {
  max_grant = terms.max_grant_per_student else return grant_rule
  var text =
    "{grant_rule}A limited school gets {dollars(max_grant)} per student instead, rounded down.\n"
  if moved.any(tally => tally.heading is :held_at_floor and tally.schools > 0) {
    text.add("A school that is held at floor gets its floor, as that is above its limit.\n")
  }

  text
}

fn describe_cap(cap: Cap?, terms: Terms) -> Text {
  if cap is none and terms.max_grant_per_student is not none {
    return "Cap on gains: none is needed\n"
  }

  chosen =
    cap else return "Cap on gains: none, as the budget pays for every entitlement and floor\n"

  threshold = exact_dollars(chosen.threshold, places: chosen.published.places + 3)
  var text = "Cap on gains: {chosen.published} per student\n"
  text.add("Decimals needed to publish it: {chosen.published.places}\n")
  text.add("The grants would overspend from a cap of {threshold}.\n")
  if chosen.published.units.sign() < 0 {
    text.add("The cap is below zero, so it is a common cut that stops at each floor.\n")
  }

  text
}

fn describe_transfers(moved: [Tally]) -> Text {
  var rows = List<List<Text>>()
  for tally in moved {
    is_always_listed = tally.heading is :protected | :capped | :at_entitlement
    if tally.schools == 0 and not is_always_listed { continue }

    var row: List<Text> = [capitalized(tally.heading.label), tally.schools.with_commas()]
    match tally.heading.side {
      :above => row.push("{whole_dollars(tally.gap)} above entitlement")
      :below => row.push("{whole_dollars(tally.gap)} below entitlement")
      :level => {}
    }

    rows.push(row)
  }

  unicode.format_table(rows, [:left, :right, :right])
}

fn capitalized(label: Str) -> Text {
  initial = label.first_bytes(1)
  initial.upper_ascii() + label.trim_prefix(initial)
}

fn amounts(rows: [List<Text>]) -> Text { unicode.format_table(rows, [:left, :right]) }
