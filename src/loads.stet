// Decides whether a visit delivered a load that can be graded.
import ./values { Code, Kg, Readings }
import ./visits { Visit }

const min_tare_kg = 1000
const max_gross_kg = 120_000

pub data Load { seller: Code, gross_kg: Kg, tare_kg: Kg, readings: Readings }
  where tare_kg < gross_kg

pub fn Load.net_kg(self) -> Kg { @gross_kg - @tare_kg }

pub table Gap | prefix: Str {
  gross       | "GROSS"
  test        | "TEST"
  tare        | "TARE"
}

// Why a visit has no load.
pub type Defect =
  | missing(List<Gap>)
  | several_tests
  | overstayed
  | impossible_tare(gross_kg: Kg, tare_kg: Kg)
  | impossible_gross(gross_kg: Kg)

// The visit is a full weighing, a test and an empty weighing, and the load has just their figures.
pub spec fn Load.is_from(self, visit: Visit) -> Bool {
  visit.entries is [full, sampled, empty]
    and full.step == :gross(@seller, @gross_kg)
    and sampled.step == :test(@readings)
    and empty.step == :tare(@tare_kg)
}

pub spec fn is_complete(visit: Visit, max_stay: Duration) -> Bool {
  visit.entries is [full, sampled, empty]
    and full.step is :gross(_, full_kg)
    and sampled.step is :test(_)
    and empty.step is :tare(empty_kg)
    and 1000 <= empty_kg < full_kg <= 120_000
    and empty.time - full.time <= max_stay
}

pub fn load_of(visit: Visit, max_stay: Duration) -> Load {
  claim if succeeds { result.is_from(visit) }
  claim succeeds == is_complete(visit, max_stay)

  [first, second, third] = visit.entries else fail defect_in_steps(visit)
  (:gross(seller, gross_kg), :test(readings), :tare(tare_kg)) =
    (first.step, second.step, third.step) else fail defect_in_steps(visit)

  // If the log lost the end of one trip and the start of the next, only the times can show it.
  if third.time - first.time > max_stay { fail Defect.overstayed }

  // So light a tare means that the truck was off the scale, and would buy the truck as soybeans.
  if tare_kg < min_tare_kg or tare_kg >= gross_kg { fail Defect.impossible_tare(gross_kg, tare_kg) }
  if gross_kg > max_gross_kg { fail Defect.impossible_gross(gross_kg) }
  Load { seller, gross_kg, tare_kg, readings }
}

// For a visit that doesn't have each step once. A test is the only step that a visit can repeat.
fn defect_in_steps(visit: Visit) -> Defect {
  var gaps = List<Gap>()
  if visit.first().step is not :gross(_, _) { gaps.push(:gross) }
  if not visit.entries.any(entry => entry.step is :test(_)) { gaps.push(:test) }
  if visit.last().step is not :tare(_) { gaps.push(:tare) }
  if gaps.is_empty() { :several_tests } else { :missing(gaps) }
}
