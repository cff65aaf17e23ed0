// The fuel on a release. Amounts are whole kilograms, so a sum is exact.
import json { Json }

// The limits are far above what any aircraft carries, or any release lists.
pub type Kg = Int where 0 <= it <= 1_000_000
pub type TotalKg = Int where 1 <= it <= 1_000_000

pub type ComponentName = Text
  where 1 <= it.size <= 40 and it.bytes.all(c => c is 'a'..='z' | '0'..='9' | '_'),
    "must be 1 to 40 lower-case letters, digits or underscores"

pub type Components = Map<ComponentName, Kg> where it.size <= 50, "must have at most 50 components"

pub type Fuel { pub readonly total_kg: TotalKg, pub readonly components: Components }
  claim @components.values().sum() == @total_kg

pub Fuel is Json

pub data Mismatch { sum_kg: Int }

pub fn Fuel.new(total_kg: TotalKg, components: Components) -> Fuel {
  claim succeeds == (components.values().sum() == total_kg)
  claim if succeeds {
    result.total_kg == total_kg and result.components == components
  }

  sum_kg = components.values().sum()
  if sum_kg != total_kg { fail Mismatch { sum_kg } }
  Fuel { total_kg, components }
}
