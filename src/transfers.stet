// What the protection costs, and what the cap and the limits save.

import big { Integer }
import ./fraction { Fraction }
import ./position { Position }
import ./ratio { Ratio }

// How many schools get more than their entitlement, less, or just that, and the dollars above and
// below. Each entitlement is taken to the nearest dollar. Schools that are limited, held at floor,
// new or closed are counted apart.
pub data Transfers {
  protected: Size,
  above: Integer,
  capped: Size,
  below: Integer,
  limited: Size,
  held_back: Integer,
  at_floor: Size,
  held_back_at_floor: Integer,
  at_entitlement: Size,
  new: Size,
  closed: Size,
}

// How far each grant is above its entitlement.
spec fn excesses(grants: [Integer], positions: [Position]) -> [Int] {
  require grants.size == positions.size

  range_list(0, grants.size)
    .map(at => grants[at].value() - positions[at].entitlement.value().nearest())
}

// Like `excesses`, but 0 for any school that isn't limited.
spec fn limited_excesses(grants: [Integer], positions: [Position], cap: Ratio?) -> [Int] {
  require grants.size == positions.size

  range_list(0, grants.size).map(at => if positions[at].is_held_to_limit(grants[at].value(), cap) {
    grants[at].value() - positions[at].entitlement.value().nearest()
  } else {
    0
  })
}

// Like `excesses`, but 0 for any school that isn't held at floor.
spec fn at_floor_excesses(grants: [Integer], positions: [Position], cap: Ratio?) -> [Int] {
  require grants.size == positions.size

  range_list(0, grants.size).map(at => if positions[at].is_held_to_floor(grants[at].value(), cap) {
    grants[at].value() - positions[at].entitlement.value().nearest()
  } else {
    0
  })
}

pub fn between(grants: [Integer], positions: [Position], cap: Fraction? = none) -> Transfers {
  proved require grants.size == positions.size
  proved require every at, position in positions { position.floor.value() <= grants[at].value() }
  proved require every at, position in positions {
    position.kind is :continuing or grants[at].value() == position.entitlement.value().nearest()
  }

  spec all = excesses(grants, positions)
  spec limited = limited_excesses(grants, positions, cap?.value())
  spec at_floor = at_floor_excesses(grants, positions, cap?.value())
  claim result.protected == all.count(excess => excess > 0)
  claim result.limited == limited.count(excess => excess < 0)
  claim result.at_floor == at_floor.count(excess => excess < 0)
  claim result.capped + result.limited + result.at_floor == all.count(excess => excess < 0)
  claim result.new == positions.count(position => position.kind is :new)
  claim result.closed == positions.count(position => position.kind is :closed)
  claim result.at_entitlement + result.new + result.closed == all.count(excess => excess == 0)
  claim result.above.value() == all.sum(excess => max(excess, 0))
  claim result.held_back.value() == limited.sum(excess => -excess)
  claim result.held_back_at_floor.value() == at_floor.sum(excess => -excess)
  claim result.below.value() + result.held_back.value() + result.held_back_at_floor.value()
    == all.sum(excess => max(-excess, 0))

  // A reader can reconcile them: each school is counted once, and the dollars above and below are
  // all that separates the grants from the entitlements.
  claim result.protected
      + result.capped
      + result.limited
      + result.at_floor
      + result.at_entitlement
      + result.new
      + result.closed
    == positions.size
  claim grants.sum(grant => grant.value())
    == positions.sum(position => position.entitlement.value().nearest())
      + result.above.value()
      - result.below.value()
      - result.held_back.value()
      - result.held_back_at_floor.value()

  zero = Integer.from_int(0)
  var moved = Transfers {
    protected: 0,
    above: zero,
    capped: 0,
    below: zero,
    limited: 0,
    held_back: zero,
    at_floor: 0,
    held_back_at_floor: zero,
    at_entitlement: 0,
    new: 0,
    closed: 0,
  }

  for at, grant in grants {
    spec done = all[..at]

    invariant moved.protected == done.count(excess => excess > 0)
    invariant moved.limited == limited[..at].count(excess => excess < 0)
    invariant moved.at_floor == at_floor[..at].count(excess => excess < 0)
    invariant moved.capped + moved.limited + moved.at_floor == done.count(excess => excess < 0)
    invariant moved.new == positions[..at].count(position => position.kind is :new)
    invariant moved.closed == positions[..at].count(position => position.kind is :closed)
    invariant moved.at_entitlement + moved.new + moved.closed == done.count(excess => excess == 0)
    invariant moved.above.value() == done.sum(excess => max(excess, 0))
    invariant moved.held_back.value() == limited[..at].sum(excess => -excess)
    invariant moved.held_back_at_floor.value() == at_floor[..at].sum(excess => -excess)
    invariant moved.below.value() + moved.held_back.value() + moved.held_back_at_floor.value()
      == done.sum(excess => max(-excess, 0))
    invariant grants[..at].sum(paid => paid.value())
      == positions[..at].sum(position => position.entitlement.value().nearest())
        + moved.above.value()
        - moved.below.value()
        - moved.held_back.value()
        - moved.held_back_at_floor.value()

    difference = grant.sub(positions[at].rounded_entitlement)
    prove difference.value() == all[at]
    prove limited[at]
      == if positions[at].is_held_to_limit(grant.value(), cap?.value()) { all[at] } else { 0 }
    prove at_floor[at]
      == if positions[at].is_held_to_floor(grant.value(), cap?.value()) { all[at] } else { 0 }
    if difference.sign() > 0 {
      moved.protected += 1
      moved.above = moved.above.add(difference)
    } else if positions[at].is_limited(grant, cap) {
      moved.limited += 1
      moved.held_back = moved.held_back.sub(difference)
    } else if positions[at].is_held_at_floor(grant, cap) {
      moved.at_floor += 1
      moved.held_back_at_floor = moved.held_back_at_floor.sub(difference)
    } else if difference.sign() < 0 {
      moved.capped += 1
      moved.below = moved.below.sub(difference)
    } else {
      match positions[at].kind {
        :continuing => moved.at_entitlement += 1
        :new => moved.new += 1
        :closed => moved.closed += 1
      }
    }
  }

  moved
}
