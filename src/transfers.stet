// What the protection costs, and what the cap and the limits save.

import big { Integer }
import ./fraction { Fraction }
import ./heading { Heading }
import ./position { Position }
import ./ratio { Ratio }

// How many schools have one heading, and the dollars between their grants and their entitlements.
// Each entitlement is taken to the nearest dollar.
pub data Tally { heading: Heading, schools: Size, gap: Integer }

// How far the grants are above the entitlements, which is negative if they're below.
spec fn Tally.excess(self) -> Int {
  match @heading.side {
    :above => @gap.value()
    :below => -@gap.value()
    :level => 0
  }
}

// Says that the tally is of just those schools that its heading fits.
spec fn Tally.is_of(self, grants: [Integer], positions: [Position], cap: Ratio?) -> Bool {
  require grants.size == positions.size

  gaps = gaps_under(@heading, grants, positions, cap)
  @schools == gaps.size and @gap.value() == gaps.sum()
}

// How far the grant is from the entitlement, for each school that the heading fits.
spec fn gaps_under(
  heading: Heading,
  grants: [Integer],
  positions: [Position],
  cap: Ratio?,
) -> [Int] {
  require grants.size == positions.size

  last = positions.last() else return []
  others = positions.size - 1
  earlier = gaps_under(heading, grants[..others], positions[..others], cap)
  paid = grants[others].value()
  if not heading.fits(last, paid, cap) { return earlier }
  earlier + [(paid - last.entitlement.value().nearest()).abs()]
}

// Returns a tally for each heading, in their order.
pub fn between(grants: [Integer], positions: [Position], cap: Fraction?) -> List<Tally> {
  proved require grants.size == positions.size
  proved require every at, position in positions { position.floor.value() <= grants[at].value() }
  proved require every at, position in positions {
    position.kind is :continuing or grants[at].value() == position.entitlement.value().nearest()
  }

  claim result.size == Heading.all.size
  claim every row, tally in result {
    Int(tally.heading) == row and tally.is_of(grants, positions, cap?.value())
  }

  // A reader can reconcile them: each school is counted once, and the dollars above and below are
  // all that separates the grants from the entitlements.
  claim result.sum(tally => tally.schools) == positions.size
  claim grants.sum(grant => grant.value())
    == positions.sum(position => position.entitlement.value().nearest())
      + result.sum(tally => tally.excess())

  var tallies = Heading.all.map(heading => Tally { heading, schools: 0, gap: Integer.from_int(0) })
  for at, grant in grants {
    invariant tallies.size == Heading.all.size
    invariant every row, tally in tallies {
      Int(tally.heading) == row and tally.is_of(grants[..at], positions[..at], cap?.value())
    }

    invariant tallies.sum(tally => tally.schools) == at
    invariant grants[..at].sum(paid => paid.value())
      == positions[..at].sum(position => position.entitlement.value().nearest())
        + tallies.sum(tally => tally.excess())

    edit tally = tallies[Int(Heading.of(grant, positions[at], cap))]
    tally.schools += 1
    tally.gap = tally.gap.add(grant.sub(positions[at].rounded_entitlement).abs())
  }

  tallies
}
