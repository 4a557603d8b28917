import ./panel { Defects }
import ./samples { sample_rates }

fn required(condition: Condition) -> List<Text> {
  rates = sample_rates()
  rates.treatments.keys().filter(name => rates.steps.requires(condition, name))
}

test "each kind of damage expands into its steps" {
  expect required(:sound).is_empty()
  expect required(:repairable(Defects { has_lost_glaze: true })) == ["clean", "fill", "retouch"]
  expect required(:gap("barra")) == ["clear mortar", "set"]
}

test "two defects share the steps that they have in common" {
  expect required(:repairable(Defects { is_cracked: true, has_lost_glaze: true }))
    == ["clean", "bond", "fill", "retouch"]
}

test "a tile that's beyond repair isn't conserved, even if it's loose" {
  expect required(:beyond_repair("barra", each(false, true))) == ["cut out", "clear mortar", "set"]
}
