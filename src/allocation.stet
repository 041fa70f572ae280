// Fits the grants to the budget.

import big { Integer }
import ./baseline
import ./cap { cost_under }
import ./formula { School }
import ./fraction { Fraction, Positive, Quantity }
import ./position { Position }
import ./publish { PublishedCap }
import ./ratio { Ratio, whole }

pub data Terms {
  budget_cents: Integer,
  set_aside_cents: Integer,
  max_loss_per_student: Quantity,
  max_grant_per_student: Positive? = none,
  base_per_student: Quantity,
}

// The grants are whole dollars, in the order of the schools. The reserve is what was set aside, and
// what couldn't be spent. There's no cap if the budget pays for every grant without one.
pub data Allocation { grants: List<Integer>, reserve_cents: Integer, cap: Cap? }

// `threshold` is the lowest cap that's unaffordable.
pub data Cap { published: PublishedCap, threshold: Fraction }

pub data Shortfall { cents: Integer }

pub spec fn Terms.applies_to(self, position: Position) -> Bool {
  position.after_max_loss.value() == position.moved_by(@max_loss_per_student.value().negated())
    and position.has_limit_from(@max_grant_per_student)
}

// Says that the position is this school's, with the entitlement that the formula gives it.
pub spec fn Terms.puts(self, school: School, position: Position) -> Bool {
  @applies_to(position)
    and position.kind == school.kind()
    and position.students == school.students
    and position.baseline.value() == baseline.exact(school)
    and position.entitlement.value().equals(school.exact_entitlement(@base_per_student.value()))
}

pub spec fn Terms.puts_all(self, schools: [School], positions: [Position]) -> Bool {
  positions.size == schools.size
    and every at, position in positions { @puts(schools[at], position) }
}

pub fn positions_of(schools: [School], terms: Terms) -> List<Position> {
  claim terms.puts_all(schools, result)
  claim every at, position in result {
    position.entitlement == schools[at].entitlement(terms.base_per_student)
  }

  var positions = List<Position>()
  for school in schools {
    entitlement = school.entitlement(terms.base_per_student)
    positions.push(
      Position(school, entitlement, terms.max_loss_per_student, terms.max_grant_per_student)
    )
  }

  positions
}

pub fn allocate(positions: [Position], terms: Terms) -> Allocation {
  proved require every position in positions { terms.applies_to(position) }
  spec budget = terms.budget_cents.value()
  spec spendable = budget - terms.set_aside_cents.value()
  spec floors = 100 * positions.sum(position => position.floor.value())
  spec uncapped = 100 * cap.cost_uncapped(positions)

  // It fails just when the floors are unaffordable, and with the exact shortfall.
  claim if floors > spendable {
    fails Shortfall { cents } and cents.value() == floors - spendable
  } else {
    succeeds
  }

  // The grants and the reserve add up to the budget, and what was set aside isn't spent.
  claim if succeeds {
    100 * result.total() + result.reserve_cents.value() == budget
  }

  claim if succeeds { 100 * result.total() <= spendable }

  // Each grant follows from the published cap, and there's a cap only if one is needed.
  claim if succeeds { result.follows_its_cap(positions) }
  claim if succeeds { (result.cap is none) == (uncapped <= spendable) }

  // No cap spends more of the budget, and none with fewer decimals spends as much.
  claim if succeeds and result.cap is some(chosen) {
    every other: Fraction {
      if chosen.threshold.value().is_at_most(other.value()) {
        100 * cost_under(positions, other.value()) > spendable
      } else {
        cost_under(positions, other.value()) <= result.total()
      }
    }
  }

  claim if succeeds and result.cap is some(chosen) {
    every fewer in 0..chosen.published.places {
      publish.is_too_few(fewer, positions, result.total())
    }
  }

  // Of the caps with that many decimals that give these grants, the highest is published.
  claim if succeeds and result.cap is some(chosen) {
    chosen.published.is_highest(positions, result.total())
  }

  // If there's no cap, what the limits hold back is in the reserve because no cap could spend it.
  claim if succeeds and result.cap is none {
    every other: Fraction { cost_under(positions, other.value()) <= result.total() }
  }

  // While a cap holds schools back, less than a dollar for each school is left unspent.
  claim if succeeds and result.cap is not none {
    spendable - 100 * result.total() < 100 * positions.size
  }

  // No school loses more than the maximum for each student, or is asked to pay.
  claim if succeeds {
    every at, position in positions {
      position.moved_by(terms.max_loss_per_student.value().negated())
          .is_at_most(whole(result.grants[at].value()))
        and result.grants[at].value() >= 0
    }
  }

  // A school that would get more than its limit gets the limit, or its floor if that's more. Any
  // other gets what it would have, under the same cap.
  claim if succeeds {
    every at, position in positions {
      usual = position.due_without_limit(result.cap?.published.value())
      result.grants[at].value()
        == if position.grant_limit is some(most) and usual > most.value() {
          max(most.value(), position.floor.value())
        } else {
          usual
        }
    }
  }

  // Identical schools get identical grants.
  claim if succeeds { result.pays_likes_alike(positions) }

  // It always gets to an answer. The only recursion is in `big`, which halves very long numbers.
  claim terminates
  claim never panics except ["deep recursion"]

  spendable_cents = terms.budget_cents.sub(terms.set_aside_cents)

  // This cap leaves every school on its floor.
  lowest_cap = terms.max_loss_per_student.neg()
  proof floors_are_cheapest(positions, terms)
  missing_cents = cap.cost(positions, lowest_cap).mul_int(100).sub(spendable_cents)
  if missing_cents.sign() > 0 { fail Shortfall { cents: missing_cents } }

  available = spendable_cents.div_rounded(Integer.from_int(100), :floor) else panic("100 isn't 0")
  uncapped_grants = positions.map(position => position.uncapped_grant())
  proof totals_agree(positions, uncapped_grants, position => position.due_uncapped())
  if sum(uncapped_grants).compare(available) <= 0 {
    uncapped_allocation = settle(uncapped_grants, none, terms)
    proof one_rule_pays_likes_alike(uncapped_allocation, positions, terms)
    return uncapped_allocation
  }

  threshold = cap.find_threshold(positions, available, lowest_cap)
  published = publish.shortest_cap(positions, threshold)
  per_student = published.per_student()
  grants = positions.map(position => position.grant_under(per_student))
  proof grants_add_up_to_cost(positions, grants, published.value())

  // The threshold divides the caps that overspend from those that spend no more than these grants.
  prove every other: Fraction {
    if threshold.cap.value().is_at_most(other.value()) {
      cost_under(positions, other.value()) > available.value()
    } else {
      cost_under(positions, other.value()) <= threshold.cost_below.value()
    }
  } by {
    cap.cost_keeps_order(positions, threshold.cap.value(), other.value())
  }

  allocation = settle(grants, Cap { published, threshold: threshold.cap }, terms)
  proof one_rule_pays_likes_alike(allocation, positions, terms)
  allocation
}

fn settle(take grants: List<Integer>, take chosen: Cap?, terms: Terms) -> Allocation {
  reserve_cents = terms.budget_cents.sub(sum(grants).mul_int(100))
  Allocation { grants, reserve_cents, cap: chosen }
}

pub fn sum(amounts: [Integer]) -> Integer {
  claim result.value() == amounts.sum(amount => amount.value())

  var total = Integer.from_int(0)
  for amount in amounts { total = total.add(amount) }

  total
}

pub spec fn Allocation.total(self) -> Int { @grants.sum(grant => grant.value()) }

pub spec fn Allocation.follows_its_cap(self, positions: [Position]) -> Bool {
  @grants.size == positions.size and every at, position in positions {
    @grants[at].value()
      == if @cap is some(chosen) {
        position.due_under(chosen.published.value())
      } else {
        position.due_uncapped()
      }
  }
}

pub spec fn Allocation.pays_new_and_closed(self, schools: [School], base: Ratio) -> Bool {
  @grants.size == schools.size and every at, school in schools {
    match school.kind() {
      :new => @grants[at].value() == school.exact_entitlement(base).nearest()
      :closed => @grants[at].value() == 0
      :continuing => true
    }
  }
}

pub spec fn Allocation.pays_likes_alike(self, positions: [Position]) -> Bool {
  @grants.size == positions.size and every a, first in positions {
    every b, second in positions {
      if first.is_like(second) { @grants[a].value() == @grants[b].value() }
    }
  }
}

pub spec fn Allocation.pays_like_schools_alike(self, schools: [School]) -> Bool {
  @grants.size == schools.size and every a, first in schools {
    every b, second in schools {
      if first.is_like(second) { @grants[a].value() == @grants[b].value() }
    }
  }
}

pub proof fn no_cap_touches_new_or_closed(
  allocation: Allocation,
  schools: [School],
  positions: [Position],
  terms: Terms,
) {
  require terms.puts_all(schools, positions), allocation.follows_its_cap(positions)

  spec base = terms.base_per_student.value()
  claim allocation.pays_new_and_closed(schools, base)

  prove every at, school in schools {
    school.kind() is :continuing
      or allocation.grants[at].value() == school.exact_entitlement(base).nearest()
  } by {
    ratio.equals_round_alike(positions[at].entitlement.value(), school.exact_entitlement(base))
  }
}

pub proof fn like_schools_are_paid_alike(
  allocation: Allocation,
  schools: [School],
  positions: [Position],
  terms: Terms,
) {
  require terms.puts_all(schools, positions), allocation.pays_likes_alike(positions)
  claim allocation.pays_like_schools_alike(schools)

  prove every a, first in schools {
    every b, second in schools {
      if first.is_like(second) { allocation.grants[a].value() == allocation.grants[b].value() }
    }
  } by {
    terms.puts_likes_alike(first, second, positions[a], positions[b])
  }
}

proof fn Terms.puts_likes_alike(self, a: School, b: School, first: Position, second: Position) {
  require @puts(a, first), @puts(b, second)
  claim if a.is_like(b) { first.is_like(second) }

  if a.is_like(b) {
    base = @base_per_student.value()
    baseline.likes_start_alike(a, b)
    a.likes_are_entitled_alike(b, base)
    ratio.equals_compare_alike(
      first.entitlement.value(),
      a.exact_entitlement(base),
      second.entitlement.value(),
      b.exact_entitlement(base),
    )
  }
}

proof fn one_rule_pays_likes_alike(allocation: Allocation, positions: [Position], terms: Terms) {
  require every position in positions { terms.applies_to(position) }
  require allocation.follows_its_cap(positions)
  claim allocation.pays_likes_alike(positions)

  worst = terms.max_loss_per_student.value().negated()
  common = if allocation.cap is some(chosen) { chosen.published.value() } else { worst }
  prove every a, first in positions {
    every b, second in positions {
      if first.is_like(second) { allocation.grants[a].value() == allocation.grants[b].value() }
    }
  } by {
    first.likes_are_paid_alike(second, worst, terms.max_grant_per_student, common)
  }
}

pub proof fn floors_are_cheapest(positions: [Position], terms: Terms) {
  require every position in positions { terms.applies_to(position) }
  claim cost_under(positions, terms.max_loss_per_student.value().negated())
    == positions.sum(position => position.floor.value())

  if positions.last() is some(last) {
    ratio.nearest_is_at_most_ceiling(last.after_max_loss.value())
    floors_are_cheapest(positions[..positions.size - 1], terms)
  }
}

pub proof fn grants_add_up_to_cost(positions: [Position], grants: [Integer], common: Ratio) {
  require grants.size == positions.size
  require every at, position in positions { grants[at].value() == position.due_under(common) }
  claim grants.sum(grant => grant.value()) == cost_under(positions, common)

  totals_agree(positions, grants, position => position.due_under(common))
}

proof fn totals_agree(positions: [Position], grants: [Integer], due: fn(Position) -> Int) {
  require grants.size == positions.size
  require every at, position in positions { grants[at].value() == due(position) }
  claim grants.sum(grant => grant.value()) == positions.sum(due)
}
