// A school's baseline is last year's grant, adjusted for the change in its enrollment. Its gain or
// loss is measured from there. A new or a closed school has nothing to carry over, and starts from
// $0.

import ./formula { School }
import ./fraction { Fraction }
import ./ratio { Ratio, whole }

pub spec fn exact(school: School) -> Ratio {
  if school.is_new() or school.is_closed() { return whole(0) }

  (grant, now) = (school.last_year_grant.value(), school.students.value())
  earlier = school.last_year_students else return grant
  old_allowance = school.allowance_at(earlier.value())
  if not old_allowance.is_at_most(grant) { return grant.times(now).over(earlier.value()) }
  grant.minus(old_allowance).times(now).over(earlier.value()).plus(school.allowance_at(now))
}

pub fn of(school: School) -> Fraction {
  claim result.value() == exact(school)

  if school.kind() is not :continuing { return Fraction.from_int(0) }

  earlier = school.last_year_students else return school.last_year_grant
  (old_allowance, new_allowance) = allowances(school, earlier)
  school.last_year_grant.sub(old_allowance).mul(school.students).div(earlier).add(new_allowance)
}

// Returns the old and the new allowance, which are fixed costs and so aren't scaled. A grant that's
// less than the old one can't have included it, so then both are $0.
pub fn allowances(school: School, last_year_students: Fraction) -> (Fraction, Fraction) {
  old_allowance = school.allowance_for(last_year_students)
  if school.last_year_grant.is_below(old_allowance) {
    return (Fraction.from_int(0), Fraction.from_int(0))
  }

  (old_allowance, school.allowance_for(school.students))
}
