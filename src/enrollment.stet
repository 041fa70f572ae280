// Proves what a change in enrollment does, and doesn't do. The program calls none of this.

import ./baseline
import ./formula { Group, School, weighted_students }
import ./ratio { Ratio }

// Says that each group has kept its weight, and has `growth` times as many students.
pub spec fn have_grown_by(growth: Ratio, earlier: [Group], groups: [Group]) -> Bool {
  groups.size == earlier.size and every at, group in groups {
    group.weight == earlier[at].weight
      and group.students.value().equals(earlier[at].students.value().times(growth))
  }
}

// `earlier` is the school as it was last year, when it got just what this formula gives.
pub proof fn growth_alone_is_no_gain_or_loss(earlier: School, school: School, base: Ratio) {
  require base.top >= 0, not earlier.is_closed(), not school.is_closed()
  require school.last_year_students == earlier.students, school.allowance == earlier.allowance
  require school.last_year_grant.value().equals(earlier.exact_entitlement(base))

  spec growth = school.students.value().over(earlier.students.value())

  require have_grown_by(growth, earlier.groups, school.groups)

  claim baseline.exact(school).equals(school.exact_entitlement(base))

  grant = school.last_year_grant.value()
  old_allowance = school.allowance_at(earlier.students.value())
  new_allowance = school.allowance_at(school.students.value())
  (before, now) = (weighted_students(earlier.groups), weighted_students(school.groups))

  // What's left of the grant after the old allowance is the money for last year's groups.
  rest = grant.minus(old_allowance)
  ratio.subtracting_undoes_adding(grant, old_allowance, before.times(base))

  // That isn't negative, so the grant covers the old allowance.
  ratio.order_is_transitive(ratio.whole(0), before.times(base), rest)
  prove rest.top >= 0

  // Scaling that gives the money for this year's.
  weight_grows_in_proportion(growth, earlier.groups, school.groups)
  ratio.equal_products(rest, before.times(base), growth, growth)
  ratio.equal_products(before.times(growth), now, base, base)
  prove before.times(base).times(growth) == before.times(growth).times(base)
  ratio.equality_is_transitive(
    rest.times(growth),
    before.times(growth).times(base),
    now.times(base),
  )

  // The new allowance makes up the entitlement.
  ratio.equal_sums(rest.times(growth), now.times(base), new_allowance, new_allowance)
  prove now.times(base).plus(new_allowance) == new_allowance.plus(now.times(base))
}

proof fn weight_grows_in_proportion(growth: Ratio, earlier: [Group], groups: [Group]) {
  require have_grown_by(growth, earlier, groups)
  claim weighted_students(groups).equals(weighted_students(earlier).times(growth))

  if earlier.last() is some(was) and groups.last() is some(last) {
    others = groups.size - 1
    (before, now) = (weighted_students(earlier[..others]), weighted_students(groups[..others]))
    weight_grows_in_proportion(growth, earlier[..others], groups[..others])

    (weight, grown) = (last.weight.value(), was.weighted_students().times(growth))
    ratio.equal_products(last.students.value(), was.students.value().times(growth), weight, weight)
    prove was.students.value().times(growth).times(weight) == grown
    ratio.equal_sums(now, before.times(growth), last.weighted_students(), grown)
    ratio.scaling_distributes(before, was.weighted_students(), growth)
    ratio.equality_is_transitive(
      weighted_students(groups),
      before.times(growth).plus(grown),
      weighted_students(earlier).times(growth),
    )
  }
}
