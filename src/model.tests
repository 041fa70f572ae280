// A slow model of the allocation. It starts every school on its floor, and hands out one dollar at
// a time to whichever schools need the lowest cap for it. It calls nothing of the program's.

// Few values, so that ties are common.
pub type Tenths = Int where 0 <= it <= 40
pub type Cents = Int where 0 <= it <= 3000
pub type LossCents = Int where 0 <= it <= 500
pub type LimitCents = Int where 1 <= it <= 3000

pub data Sketch {
  student_tenths: Tenths,
  last_year_tenths: Tenths?,
  last_year_cents: Cents,
  entitlement_cents: Cents,
} where student_tenths + (last_year_tenths else 0) > 0

pub data ShortCap { units: Int, places: Int }
pub type Answer = short_by(Int) | paid(grants: List<Int>, reserve_cents: Int, cap: ShortCap?)

// A cap of top / bottom dollars.
data Step { top: Int, bottom: Int }

fn Step.is_before(self, other: Step) -> Bool { @top * other.bottom < other.top * @bottom }

// Leaving out last year's students is the same as saying that they haven't changed.
fn Sketch.earlier_tenths(self) -> Int { @last_year_tenths else @student_tenths }

pub fn Sketch.floor(self, loss_cents: Int) -> Int {
  earlier = @earlier_tenths()
  if earlier == 0 { return @rounded_entitlement() }

  // Each of this year's students keeps what one got last year, less the maximum loss.
  kept = (@last_year_cents * 10 - loss_cents * earlier) * @student_tenths
  max(kept.ceil_div(1000 * earlier), 0)
}

pub fn Sketch.rounded_entitlement(self) -> Int {
  if @student_tenths == 0 { 0 } else { (@entitlement_cents + 50) / 100 }
}

// Says whether the school may have another dollar, if the budget can pay for it.
fn Sketch.has_room_after(self, grant: Int, limit_cents: Int?) -> Bool {
  if limit_cents is some(cents) and (grant + 1) * 1000 > cents * @student_tenths { return false }
  grant < @rounded_entitlement()
}

// The cap that takes the school to 50 cents past `grant`.
fn Sketch.step_after(self, grant: Int) -> Step {
  earlier = @earlier_tenths()
  Step {
    top: (grant * 100 + 50) * earlier - @last_year_cents * @student_tenths,
    bottom: @student_tenths * earlier * 10,
  }
}

pub fn answer(
  schools: [Sketch],
  loss_cents: Int,
  budget_cents: Int,
  set_aside_cents: Int,
  limit_cents: Int? = none,
) -> Answer {
  spendable = budget_cents - set_aside_cents
  var grants = schools.map(school => school.floor(loss_cents))
  if grants.sum() * 100 > spendable { return :short_by(grants.sum() * 100 - spendable) }

  var last_paid: Step? = none
  loop {
    reserve_cents = budget_cents - grants.sum() * 100
    var waiting = List<(Int, Step)>()
    for at, school in schools {
      if school.has_room_after(grants[at], limit_cents) {
        waiting.push((at, school.step_after(grants[at])))
      }
    }

    waiting.sort_with((a, b) => a.1.is_before(b.1))
    (_, next) = waiting.first() else return :paid(grants, reserve_cents, none)
    tied = waiting.filter(((_, step)) => not next.is_before(step))
    if (grants.sum() + tied.size) * 100 > spendable {
      places = places_between(last_paid, next)
      units = (next.top * Int(10).pow(places) - 1).floor_div(next.bottom)
      return :paid(grants, reserve_cents, ShortCap { units, places })
    }

    for (at, _) in tied { grants[at] += 1 }
    last_paid = next
  }
}

// Returns the fewest places of a decimal that's at least `start`, and less than `end`.
fn places_between(start: Step?, end: Step) -> Int {
  first = start else return 0
  var places = 0
  loop {
    scale = Int(10).pow(places)
    rounded_up = Step { top: (first.top * scale).ceil_div(first.bottom), bottom: scale }
    if rounded_up.is_before(end) { return places }
    places += 1
  }
}
