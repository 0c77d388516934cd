// The two numbers that a list is judged by, in a form that can be put together from its parts.
import big { Nat }
import ./meaning
import ./odds { nat }
import ./worksheet { CollegeChance, Gap, Worksheet }

// What comes of some neighboring colleges in the ranking, in one scenario. `risk` is the chance
// that none of them makes an affordable offer, and `drop` is the expected total of the gaps below
// those that the student passes before reaching one that does. For k colleges, both are out of
// per_college^k.
pub data Stretch { risk: Nat, drop: Nat }

// No colleges at all. The weight multiplies everything that's added after it.
pub fn Stretch.start(take weight: Nat) -> Stretch { Stretch { risk: weight, drop: Nat.zero() } }

pub fn Stretch.of_college(miss: CollegeChance, gap: Gap) -> Stretch {
  Stretch { risk: nat(miss), drop: nat(miss * gap) }
}

// These colleges followed by the next ones, whose numbers are out of `next_whole`. The student only
// comes to those if all of these miss.
pub fn Stretch.then(self, next: Stretch, next_whole: Nat) -> Stretch {
  Stretch { risk: @risk.mul(next.risk), drop: @drop.mul(next_whole).add(@risk.mul(next.drop)) }
}

// There's a stretch for each scenario, weighted by its chance, of the colleges that `picks`
// decides.
pub spec fn describe(stretches: [Stretch], sheet: Worksheet, picks: [Bool]) -> Bool {
  stretches.size == sheet.scenarios.size
    and every s, stretch in stretches { stretch.describes(sheet, picks, s) }
}

pub spec fn Stretch.describes(self, sheet: Worksheet, picks: [Bool], s: Int) -> Bool {
  @risk.value() == meaning.risk_so_far(sheet, picks, s)
    and @drop.value() == meaning.drop_so_far(sheet, picks, s)
}
