// Shows the working for one school, so that it can check its grant with a calculator.

import big { Integer }
import printf
import unicode
import ./allocation { Terms }
import ./baseline
import ./formula { Allowance, School }
import ./fraction { Fraction }
import ./heading { Heading }
import ./numerals { dollars, exact_dollars, readable, whole_dollars }
import ./position { Position }
import ./publish { PublishedCap }
import ./ratio { Ratio, whole }

// What the Grant row says that the grant is.
table Reason    | words: Str {
  protected     | "the floor, which is above the entitlement"
  entitled      | "the entitlement, to the nearest dollar"
  capped        | "the capped amount, to the nearest dollar"
  cut_to_floor  | "the floor, which is above the capped amount"
  limited       | "the limit"
  held_at_floor | "the floor, which is above the limit"
  closed        | "as the school has closed"
}

// Says that the grant is what the school is due, under the cap if there is one.
spec fn is_due(grant: Integer, position: Position, cap: Ratio?) -> Bool {
  grant.value()
    == if cap is some(common) { position.due_under(common) } else { position.due_uncapped() }
}

fn reason_for(heading: Heading, grant: Integer, position: Position, cap: Fraction?) -> Reason {
  spec paid = grant.value()
  spec entitlement = position.entitlement.value()
  proved require is_due(grant, position, cap?.value()), heading.fits(position, paid, cap?.value())

  // The reason's words are true of the grant.
  claim match result {
    :protected => paid == position.floor.value() and not whole(paid).is_at_most(entitlement)
    :entitled => paid == entitlement.nearest()
    :closed => position.kind is :closed
    :capped => cap is some(chosen) and paid == position.moved_by(chosen.value()).nearest()
    :cut_to_floor => cap is some(chosen)
      and paid == position.floor.value()
      and not whole(paid).is_at_most(position.moved_by(chosen.value()))
    :limited => paid == position.grant_limit?.value()
    :held_at_floor =>
      position.grant_limit is some(most) and paid == position.floor.value() and paid > most.value()
  }

  // A school is told that it's held at floor just if its floor is above its limit, and it would
  // have got more without the limit.
  claim (heading.label == "held at floor")
    == (position.grant_limit is some(most)
      and position.floor.value() > most.value()
      and paid < position.due_without_limit(cap?.value()))

  // The cap is only blamed for what it did: there is one, and the limit made no difference.
  claim if heading.label == "capped" {
    cap is not none
      and paid < entitlement.nearest()
      and paid == position.due_without_limit(cap?.value())
  }

  match heading {
    :protected => :protected
    :at_entitlement | :new => :entitled
    :closed => :closed
    :limited => :limited
    :held_at_floor => :held_at_floor
    :capped => {
      common = cap else panic("only a cap or a limit holds a school back")
      if grant.compare(position.capped_amount(common).nearest()) > 0 {
        :cut_to_floor
      } else {
        :capped
      }
    }
  }
}

pub fn of_grant(
  school: School,
  position: Position,
  terms: Terms,
  cap: PublishedCap?,
  grant: Integer,
) -> Text {
  proved require terms.puts(school, position), is_due(grant, position, cap?.value())

  // The title and the row for the grant give the amount, with the heading and the reason that are
  // proved of it.
  claim before section(title, rows) {
    any reason_for(heading, grant_, position_, cap_) returned reason {
      grant_ == grant
        and position_ == position
        and cap_?.value() == cap?.value()
        and title == "{school.name}: {whole_dollars(grant)}, {heading.label}"
        and any row in rows { row == ["Grant", "{whole_dollars(grant)}, {reason.words}"] }
    }
  }

  per_student = cap?.per_student()
  heading = Heading.of(grant, position, per_student)
  reason = reason_for(heading, grant, position, per_student)
  var rows = rows_up_to_floor(school, position, terms)
  if position.kind is :continuing and cap is some(chosen) and per_student is some(common) {
    amount = position.capped_amount(common)
    rows.push([
      "Capped amount",
      "{dollars(position.baseline)} + {readable(school.students)} × {chosen} = {dollars(amount)}",
    ])
  }

  if heading is :limited | :held_at_floor
      and terms.max_grant_per_student is some(max_grant)
      and position.grant_limit is some(limit) {
    rows.push(["Limit", limit_working(school.students, max_grant, limit)])
  }

  rows.push(["Grant", "{whole_dollars(grant)}, {reason.words}"])
  rows.push(["Change", describe_change(school, position, Fraction.of(grant))])
  section("{school.name}: {whole_dollars(grant)}, {heading.label}", rows)
}

// For when the floors are unaffordable, and there's no grant.
pub fn of_floor(school: School, position: Position, terms: Terms) -> Text {
  proved require terms.puts(school, position)

  title = "{school.name}: a floor of {whole_dollars(position.floor)}"
  section(title, rows_up_to_floor(school, position, terms))
}

fn rows_up_to_floor(school: School, position: Position, terms: Terms) -> List<List<Text>> {
  var rows: List<List<Text>> = [["Students", readable(school.students)]]
  if position.kind is not :closed {
    rows.push(["Entitlement", exact_dollars(position.entitlement)])
    rows.append(entitlement_working(school, terms.base_per_student))
  }

  if position.kind is not :new { rows.push(["Last year", describe_last_year(school)]) }
  if position.kind is :continuing and school.last_year_students is some(earlier) {
    rows.push([
      "Baseline",
      "{baseline_working(school, earlier)} = {exact_dollars(position.baseline)}",
    ])
  }

  floor = match position.kind {
    :continuing => floor_working(position, terms.max_loss_per_student)
    :new => "{whole_dollars(position.floor)}, as a new school gets its entitlement"
    :closed => "{whole_dollars(position.floor)}, as the school has closed"
  }

  rows.push(["Floor", floor])
  rows
}

fn entitlement_working(school: School, base: Fraction) -> List<List<Text>> {
  var rows = List<List<Text>>()
  for group in school.groups {
    if group.students.sign() == 0 { continue }
    product = "{readable(group.students)} × {readable(group.weight)} × {dollars(base)}"
    rows.push(["  {group.name}", "{product} = {dollars(group.due(base))}"])
  }

  if school.allowance is some(allowance) {
    rows.push(["  allowance", allowance_working(allowance, school.students)])
  }

  rows
}

fn allowance_working(allowance: Allowance, students: Fraction) -> Text {
  due = dollars(allowance.due(students))
  (start, end) = (readable(allowance.full_up_to), readable(allowance.none_from))
  match allowance.band(students) {
    :full => "{due}, in full up to {start} students"
    :tapering =>
      "{dollars(allowance.amount)} × ({end} - {readable(students)}) / ({end} - {start}) = {due}"
    :too_large => "{due}, as it ends at {end} students"
  }
}

fn describe_last_year(school: School) -> Text {
  grant = dollars(school.last_year_grant)
  earlier = school.last_year_students else return grant
  "{grant}, for an enrollment of {readable(earlier)}"
}

fn baseline_working(school: School, last_year_students: Fraction) -> Text {
  grant = dollars(school.last_year_grant)
  growth = "{readable(school.students)} / {readable(last_year_students)}"
  (old_allowance, new_allowance) = baseline.allowances(school, last_year_students)
  if old_allowance.sign() == 0 and new_allowance.sign() == 0 { return "{grant} × {growth}" }
  "({grant} - {dollars(old_allowance)}) × {growth} + {dollars(new_allowance)}"
}

fn floor_working(position: Position, max_loss: Fraction) -> Text {
  loss = "{readable(position.students)} × {dollars(max_loss)}"
  working = "{dollars(position.baseline)} - {loss} = {dollars(position.after_max_loss)}"
  if position.after_max_loss.equals(Fraction.of(position.floor)) { return working }
  "{working}, raised to {whole_dollars(position.floor)}"
}

fn limit_working(students: Fraction, max_grant: Fraction, limit: Integer) -> Text {
  exact = max_grant.mul(students)
  working = "{readable(students)} × {dollars(max_grant)} = {dollars(exact)}"
  if exact.equals(Fraction.of(limit)) { return working }
  "{working}, lowered to {whole_dollars(limit)}"
}

fn describe_change(school: School, position: Position, grant: Fraction) -> Text {
  change = signed_dollars(grant.sub(school.last_year_grant))
  if position.kind is not :continuing or position.baseline.equals(school.last_year_grant) {
    return change
  }

  enrollment = signed_dollars(position.baseline.sub(school.last_year_grant))
  transition = signed_dollars(grant.sub(position.baseline))
  "{change}: {enrollment} for enrollment, {transition} for the transition"
}

fn signed_dollars(change: Fraction) -> Text {
  "{if change.sign() > 0 { "+" } else { "" }}{dollars(change)}"
}

fn section(title: Str, rows: [List<Text>]) -> Text {
  var text = "{printf.replace_control_chars(title)}\n"
  for line in unicode.format_table(rows, []).lines() { text.add("  {line}\n") }
  text
}
