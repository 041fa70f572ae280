// A school's baseline is last year's grant, adjusted for the change in its enrollment. Its gain or
// loss is measured from there. A new or a closed school has nothing to carry over, and starts from
// $0.

import ./formula { School }
import ./fraction { Fraction }
import ./ratio { Ratio, whole }

pub spec fn exact(school: School) -> Ratio {
  if school.is_new() or school.is_closed() { return whole(0) }

  (grant, now) = (school.last_year_grant.value(), school.students.value())
  earlier = school.last_year_students else return grant
  (growth, old_allowance) = (now.over(earlier.value()), school.allowance_at(earlier.value()))
  if not old_allowance.is_at_most(grant) { return grant.times(growth) }
  grant.minus(old_allowance).times(growth).plus(school.allowance_at(now))
}

pub fn of(school: School) -> Fraction {
  claim result.value() == exact(school)

  if school.kind() is not :continuing { return Fraction.from_int(0) }

  earlier = school.last_year_students else return school.last_year_grant
  (old_allowance, new_allowance) = allowances(school, earlier)
  school.last_year_grant.sub(old_allowance).mul(school.students).div(earlier).add(new_allowance)
}

// Returns the old and the new allowance, which are fixed costs and so aren't scaled. A grant that's
// less than the old one can't have included it, so then both are $0.
pub fn allowances(school: School, last_year_students: Fraction) -> (Fraction, Fraction) {
  old_allowance = school.allowance_for(last_year_students)
  if school.last_year_grant.is_below(old_allowance) {
    return (Fraction.from_int(0), Fraction.from_int(0))
  }

  (old_allowance, school.allowance_for(school.students))
}

pub proof fn likes_start_alike(a: School, b: School) {
  require a.is_like(b)
  claim a.kind() == b.kind() and exact(a).equals(exact(b))

  prove a.kind() == b.kind()

  if a.kind() is :continuing
      and a.last_year_students is some(earlier_a)
      and b.last_year_students is some(earlier_b) {
    (then_a, then_b) = (earlier_a.value(), earlier_b.value())
    (now_a, now_b) = (a.students.value(), b.students.value())
    (grant_a, grant_b) = (a.last_year_grant.value(), b.last_year_grant.value())
    (old_a, old_b) = (a.allowance_at(then_a), b.allowance_at(then_b))
    (growth_a, growth_b) = (now_a.over(then_a), now_b.over(then_b))

    // They have the same allowances in each year, and have grown as much.
    a.likes_get_like_allowances(b, then_a, then_b)
    a.likes_get_like_allowances(b, now_a, now_b)
    ratio.equal_quotients(now_a, now_b, then_a, then_b)

    // Either both grants are scaled whole, or neither is.
    ratio.equals_compare_alike(old_a, old_b, grant_a, grant_b)
    ratio.equal_products(grant_a, grant_b, growth_a, growth_b)

    (rest_a, rest_b) = (grant_a.minus(old_a), grant_b.minus(old_b))
    ratio.equal_sums(grant_a, grant_b, old_a.negated(), old_b.negated())

    // What's left after the old allowances is scaled alike.
    ratio.equal_products(rest_a, rest_b, growth_a, growth_b)

    // The new allowances go on top of equal amounts.
    ratio.equal_sums(
      rest_a.times(growth_a),
      rest_b.times(growth_b),
      a.allowance_at(now_a),
      b.allowance_at(now_b),
    )
  }
}
