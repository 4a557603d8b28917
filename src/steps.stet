// Says which treatments a tile's damage requires.
import ./panel { Condition }

// Names the treatments that each kind of damage requires.
pub data Steps {
  crack: List<Text>,
  lost_glaze: List<Text>,
  loose: List<Text>,
  beyond_repair: List<Text>,
  gap: List<Text>,
}

// Whether any of a tile's defects requires this treatment. A tile that's beyond repair is only
// replaced, so its other defects require nothing.
pub fn Steps.requires(self, condition: Condition, treatment: Text) -> Bool {
  claim result == @listed_for(condition).has(treatment)

  match condition {
    :sound => false
    :repairable(defects) => (defects.is_cracked and @crack.has(treatment))
      or (defects.has_lost_glaze and @lost_glaze.has(treatment))
      or (defects.is_loose and @loose.has(treatment))
    :beyond_repair(_, _) => @beyond_repair.has(treatment)
    :gap(_) => @gap.has(treatment)
  }
}

// The steps of each of a tile's defects in turn, so with repeats.
spec fn Steps.listed_for(self, condition: Condition) -> [Text] {
  if condition is :gap(_) { return @gap }
  if condition is :beyond_repair(_, _) { return @beyond_repair }
  :repairable(defects) = condition else return []
  (if defects.is_cracked { @crack } else { [] })
    + (if defects.has_lost_glaze { @lost_glaze } else { [] })
    + (if defects.is_loose { @loose } else { [] })
}
