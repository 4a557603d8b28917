import ./samples { sample_rates }

test "a step with no rate is found" {
  var rates = sample_rates()
  expect rates.unpriced_step() is none
  rates.steps.gap.push("grout")
  expect rates.unpriced_step() == "grout"
}
