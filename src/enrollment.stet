// Proves what a change in enrollment does, and doesn't do. The program calls none of this.

import ./allocation { Allocation, Terms, allocate, positions_of }
import ./baseline
import ./cap { cost_uncapped, cost_under }
import ./formula { Group, School, weighted_students }
import ./position { Position }
import ./ratio { Ratio }

// Says that each group has kept its weight, and has `growth` times as many students.
pub spec fn have_grown_by(growth: Ratio, earlier: [Group], groups: [Group]) -> Bool {
  groups.size == earlier.size and every at, group in groups {
    group.weight == earlier[at].weight
      and group.students.value().equals(earlier[at].students.value().times(growth))
  }
}

// `earlier` is the school as it was last year, when it got just what this formula gives.
pub proof fn growth_alone_is_no_gain_or_loss(earlier: School, school: School, base: Ratio) {
  require base.top >= 0, not earlier.is_closed(), not school.is_closed()
  require school.last_year_students == earlier.students, school.allowance == earlier.allowance
  require school.last_year_grant.value().equals(earlier.exact_entitlement(base))

  spec growth = school.students.value().over(earlier.students.value())

  require have_grown_by(growth, earlier.groups, school.groups)

  claim baseline.exact(school).equals(school.exact_entitlement(base))

  grant = school.last_year_grant.value()
  old_allowance = school.allowance_at(earlier.students.value())
  new_allowance = school.allowance_at(school.students.value())
  (before, now) = (weighted_students(earlier.groups), weighted_students(school.groups))

  // What's left of the grant after the old allowance is the money for last year's groups.
  rest = grant.minus(old_allowance)
  ratio.subtracting_undoes_adding(grant, old_allowance, before.times(base))

  // That isn't negative, so the grant covers the old allowance.
  ratio.order_is_transitive(ratio.whole(0), before.times(base), rest)
  prove rest.top >= 0

  // Scaling that gives the money for this year's.
  weight_grows_in_proportion(growth, earlier.groups, school.groups)
  ratio.equal_products(rest, before.times(base), growth, growth)
  ratio.equal_products(before.times(growth), now, base, base)
  prove before.times(base).times(growth) == before.times(growth).times(base)

  // The new allowance makes up the entitlement.
  ratio.equal_sums(rest.times(growth), now.times(base), new_allowance, new_allowance)
  prove now.times(base).plus(new_allowance) == new_allowance.plus(now.times(base))
}

proof fn weight_grows_in_proportion(growth: Ratio, earlier: [Group], groups: [Group]) {
  require have_grown_by(growth, earlier, groups)
  claim weighted_students(groups).equals(weighted_students(earlier).times(growth))

  if earlier.last() is some(was) and groups.last() is some(last) {
    others = groups.size - 1
    (before, now) = (weighted_students(earlier[..others]), weighted_students(groups[..others]))
    weight_grows_in_proportion(growth, earlier[..others], groups[..others])

    (weight, grown) = (last.weight.value(), was.weighted_students().times(growth))
    ratio.equal_products(last.students.value(), was.students.value().times(growth), weight, weight)
    prove was.students.value().times(growth).times(weight) == grown
    ratio.equal_sums(now, before.times(growth), last.weighted_students(), grown)
    ratio.scaling_distributes(before, was.weighted_students(), growth)
    ratio.equality_is_transitive(
      weighted_students(groups),
      before.times(growth).plus(grown),
      weighted_students(earlier).times(growth),
    )
  }
}

// Says that `given` is `school` from a file that adds last year's students, which haven't changed.
pub spec fn is_unchanged(school: School, given: School) -> Bool {
  school.last_year_students is none
    and formula.are_like_enrollments(given.last_year_students, school.students)
    and given == School { ..school, last_year_students: given.last_year_students }
}

// Allocates to the schools with and without the column, and says that the outcomes are the same.
pub fn unchanged_students_change_nothing(
  schools: [School],
  with_column: [School],
  terms: Terms,
) -> ProofOnly<Bool> {
  proved require with_column.size == schools.size
  proved require every at, school in schools { is_unchanged(school, with_column[at]) }
  claim result

  (first, second) = (positions_of(schools, terms), positions_of(with_column, terms))
  prove every at, position in first { position.is_like(second[at]) } by {
    unchanged_school_stands_alike(schools[at], with_column[at], position, second[at], terms)
  }

  proof allocation.floors_are_cheapest(first, terms)
  proof allocation.floors_are_cheapest(second, terms)
  proof likes_cost_alike(first, second, terms, terms.max_loss_per_student.value().negated())
  usual = allocate(first, terms) catch shortfall {
    _ = allocate(second, terms) catch other {
      return proof_only(other.cents.value() == shortfall.cents.value())
    }

    return proof_only(false)
  }

  outcome = allocate(second, terms) catch _ { return proof_only(false) }

  // Either cap would serve for the other file, and each is the best for its own.
  proof if usual.cap is some(a) and outcome.cap is some(b) {
    allocation.grants_add_up_to_cost(first, usual.grants, a.published.value())
    allocation.grants_add_up_to_cost(second, outcome.grants, b.published.value())
    likes_cost_alike(first, second, terms, a.published.per_student().value())
    likes_cost_alike(first, second, terms, b.published.per_student().value())
    prove usual.total() == outcome.total()
    prove a.published.places == b.published.places
    prove a.published.units.value() == b.published.units.value()
  }

  proof_only(have_same_grants_and_cap(usual, outcome))
}

spec fn have_same_grants_and_cap(a: Allocation, b: Allocation) -> Bool {
  a.cap?.published.units.value() == b.cap?.published.units.value()
    and a.cap?.published.places == b.cap?.published.places
    and a.grants.size == b.grants.size
    and every at, grant in a.grants { grant.value() == b.grants[at].value() }
}

proof fn unchanged_school_stands_alike(
  school: School,
  given: School,
  first: Position,
  second: Position,
  terms: Terms,
) {
  require is_unchanged(school, given), terms.puts(school, first), terms.puts(given, second)
  claim first.is_like(second)

  unchanged_school_starts_from_its_grant(given)
  entitlement = school.exact_entitlement(terms.base_per_student.value())
  ratio.equality_is_transitive(first.entitlement.value(), entitlement, second.entitlement.value())
}

proof fn unchanged_school_starts_from_its_grant(school: School) {
  require formula.are_like_enrollments(school.last_year_students, school.students)
  claim school.kind() is :continuing
  claim baseline.exact(school).equals(school.last_year_grant.value())

  if school.last_year_students is some(earlier) {
    (grant, now) = (school.last_year_grant.value(), school.students.value())
    (growth, old_allowance) = (now.over(earlier.value()), school.allowance_at(earlier.value()))
    rest = grant.minus(old_allowance)
    prove growth.top == growth.bottom
    prove rest.times(growth).equals(rest) and grant.times(growth).equals(grant)

    // The allowance that's put back is the one that was taken out.
    school.likes_get_like_allowances(school, earlier.value(), now)
    ratio.equal_sums(rest.times(growth), rest, school.allowance_at(now), old_allowance)
    ratio.equality_is_transitive(
      rest.times(growth).plus(school.allowance_at(now)),
      rest.plus(old_allowance),
      grant,
    )
  }
}

proof fn likes_cost_alike(first: [Position], second: [Position], terms: Terms, common: Ratio) {
  require first.size == second.size
  require every at, position in first {
    position.is_like(second[at]) and terms.applies_to(position) and terms.applies_to(second[at])
  }

  claim every at, position in first {
    position.due_under(common) == second[at].due_under(common)
      and position.due_uncapped() == second[at].due_uncapped()
  }

  claim cost_under(first, common) == cost_under(second, common)
  claim cost_uncapped(first) == cost_uncapped(second)

  if first.last() is some(a) and second.last() is some(b) {
    worst = terms.max_loss_per_student.value().negated()
    a.likes_are_paid_alike(b, worst, terms.max_grant_per_student, common)
    likes_cost_alike(first[..first.size - 1], second[..second.size - 1], terms, common)
  }
}
