// Decides a school's heading, which tops its explanation and names its row in the summary.

import big { Integer }
import ./fraction { Fraction }
import ./position { Position }
import ./ratio { Ratio }

// Where a grant is, beside its entitlement to the nearest dollar.
pub type Side = above | below | level

// The summary lists them in this order.
pub table Heading | label: Str       | side: Side {
  protected       | "protected"      | :above
  capped          | "capped"         | :below
  limited         | "limited"        | :below
  held_at_floor   | "held at floor"  | :below
  at_entitlement  | "at entitlement" | :level
  new             | "new"            | :level
  closed          | "closed"         | :level
}

// Says that the heading is true of a school that's paid this, with its entitlement taken to the
// nearest dollar. It goes by the label, so that the claims cover the words that are printed.
pub spec fn Heading.fits(self, position: Position, paid: Int, cap: Ratio?) -> Bool {
  entitlement = position.entitlement.value().nearest()
  match @label {
    "protected" => paid > entitlement
    "capped" => paid < entitlement
      and not is_limited(position, paid, cap)
      and not is_held_at_floor(position, paid, cap)
    "limited" => is_limited(position, paid, cap)
    "held at floor" => is_held_at_floor(position, paid, cap)
    "at entitlement" => position.kind is :continuing and paid == entitlement
    "new" => position.kind is :new
    "closed" => position.kind is :closed
    else => false
  }
}

// Says that a school that's paid this gets exactly its limit, and would have got more without it.
spec fn is_limited(position: Position, paid: Int, cap: Ratio?) -> Bool {
  position.grant_limit is some(limit)
    and paid == limit.value()
    and paid < position.due_without_limit(cap)
}

// Says that a school that's paid this gets just its floor, which is above its limit, and would have
// got more without the limit.
spec fn is_held_at_floor(position: Position, paid: Int, cap: Ratio?) -> Bool {
  position.grant_limit is some(limit)
    and paid == position.floor.value()
    and paid > limit.value()
    and paid < position.due_without_limit(cap)
}

pub fn Heading.of(grant: Integer, position: Position, cap: Fraction?) -> Heading {
  spec paid = grant.value()
  spec entitlement = position.entitlement.value().nearest()
  proved require position.floor.value() <= paid
  proved require position.kind is :continuing or paid == entitlement

  // The heading fits the school, and no other does.
  claim every heading: Heading {
    heading.fits(position, paid, cap?.value()) == (heading == result)
  }

  claim match result.side {
    :above => paid > entitlement
    :below => paid < entitlement
    :level => paid == entitlement
  }

  versus_entitlement = grant.compare(position.rounded_entitlement)
  if versus_entitlement > 0 { return :protected }
  if versus_entitlement == 0 {
    return match position.kind {
      :continuing => :at_entitlement
      :new => :new
      :closed => :closed
    }
  }

  // A limit that's above the grant, or that the cap would have matched, made no difference.
  limit = position.grant_limit else return :capped
  versus_limit = grant.compare(limit)
  if versus_limit < 0 or has_reached_cap(grant, position, cap) { return :capped }
  if versus_limit == 0 { return :limited }
  if grant.compare(position.floor) == 0 { :held_at_floor } else { :capped }
}

fn has_reached_cap(grant: Integer, position: Position, cap: Fraction?) -> Bool {
  cap is some(common) and grant.compare(position.capped_amount(common).nearest()) >= 0
}
