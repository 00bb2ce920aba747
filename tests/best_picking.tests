// Finds the lightest picking of all, for samples that have too many to try each one.
import ./model { Allowance, Buyer, Sorting, part_of }

// What some beans count for under each of a grade's limits on defects, of which there can be three.
type Tally = [Int; 3]

// Returns how many milligrams a plan loses beyond the best picking of all.
//
// This adds one kind of bean at a time. Of the choices with the same tally only the heaviest is
// kept, since it's allowed the most defects.
pub fn extra_loss(buyer: Buyer, sorting: Sorting) -> Int {
  beans = sorting.sieved
  limits = buyer.grades[sorting.rank].limits.filter_map(limit => {
    if limit is :defects(allowance) { copy allowance } else { none }
  })

  // A tally is in parts of a defect, which are small enough to make every worth a whole number.
  var parts = 1
  for flaw in buyer.flaws { parts *= flaw.worth.below / flaw.worth.below.gcd(parts) }

  // The least that a choice has lost, by its tally. One that loses more than the plan is dropped.
  (whole_weight, plan_loss) = (beans.weight(), beans.weight() - sorting.picked.weight())
  var least = Map<Tally, Int>()
  least[[0, 0, 0]] = 0
  for kind, flaw in buyer.flaws {
    pile = beans.piles[kind]
    worth = flaw.worth.above * parts / flaw.worth.below
    worths = limits.map(limit => if flaw.goes_by(limit.name) { worth } else { 0 })

    var next = Map<Tally, Int>()
    for tally, lost in least {
      for count in reverse 0..pile.0 + 1 {
        loss = lost + pile.1 - part_of(pile, count).1
        if loss > plan_loss { break }

        var more = copy tally
        for at, each_bean in worths { more[at] += count * each_bean }
        if not is_allowed(more, parts, whole_weight - loss, limits) { continue }

        edit best = next.get_or_insert(more, loss)
        best = min(best, loss)
      }
    }

    least = next
  }

  plan_loss - (least.values().min() else panic("the plan is one of the choices"))
}

fn is_allowed(tally: Tally, parts: Int, milligrams: Int, limits: [Allowance]) -> Bool {
  for at, limit in limits {
    if tally[at] * limit.grams * 1_000 * limit.most.below > limit.most.above * parts * milligrams {
      return false
    }
  }

  true
}
