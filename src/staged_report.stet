// Writes a quote in stages, from the same rows as an ordinary one.
part of report

spec fn charges_in(stage: Stage) -> Int {
  stage.areas.sum(area => area.quote.sum_of_parts())
    + stage.made_ahead.sum(ahead => ahead.cents())
    + stage.color_trials.sum(trial => trial.price.units)
    + raised_by(stage.treatment_minimums, stage.job_minimum)
}

// The charges that are listed add up to the total and each stage's to that stage's total, with
// their VAT, and each area's to its own.
pub proof fn staged_charges_add_up(panel: Panel, rates: Rates, choices: [Choice]) {
  claim if staged_quote.price(panel, rates, choices) returns priced
      and staged_rows(priced) returns rows {
    rows.has(:total(priced.total)) and charged(rows) + priced.vat.amount.units == priced.total.units
  }

  claim if staged_quote.price(panel, rates, choices) returns priced {
    every index, stage in priced.stages {
      if stage_rows(index + 1, stage) returns rows {
        rows.has(:stage_total(index + 1, stage.total))
          and charged(rows) + stage.vat.amount.units == stage.total.units
      }
    }
  }

  claim if staged_quote.price(panel, rates, choices) returns priced {
    every stage in priced.stages {
      every area in stage.areas {
        if area_rows(area.number, area.quote, area.made_earlier) returns rows {
          rows.has(:area_total(area.quote.total)) and charged(rows) == area.quote.total.units
        }
      }
    }
  }

  if staged_quote.price(panel, rates, choices) returns priced {
    prove every stage in priced.stages { stage.adds_up(rates) }
    prove every stage in priced.stages { charges_in(stage) == stage.vat.charged_on.units } by {
      stage_charges_add_up(stage, rates)
    }
  }
}

// The VAT that's shown above each stage's total, and above the whole job's, is its own.
pub proof fn staged_vat_is_shown(panel: Panel, rates: Rates, choices: [Choice]) {
  claim if staged_quote.price(panel, rates, choices) returns priced
      and staged_rows(priced) returns rows {
    shows_vat(rows, rates.vat_percent) and ends_with_vat_and(rows, priced.vat, [
      :total(priced.total),
      :in_one_stage(priced.in_one_stage),
    ])
  }

  claim if staged_quote.price(panel, rates, choices) returns priced {
    every index, stage in priced.stages {
      if stage_rows(index + 1, stage) returns rows {
        ends_with_vat_and(rows, stage.vat, [:stage_total(index + 1, stage.total), :blank])
      }
    }
  }
}

proof fn stage_charges_add_up(stage: Stage, rates: Rates) {
  require stage.adds_up(rates)
  claim charges_in(stage) == stage.vat.charged_on.units

  sum_same(stage.areas, area => area.quote.sum_of_parts(), area => area.quote.total.units)
}

pub fn staged_text(panel: Panel, quote: StagedQuote) -> Text {
  charges = table_of(staged_rows(quote)) + left_out(quote.areas_not_quoted)
  "Work areas\n{plan(panel, quote.ordinary.areas)}\n{charges}{staged_loading_list(quote.stages)}"
}

fn staged_rows(quote: StagedQuote) -> List<Row> {
  claim charged(result) == quote.stages.sum(stage => charges_in(stage))
  claim ends_with_vat_and(result, quote.vat, [
    :total(quote.total),
    :in_one_stage(quote.in_one_stage),
  ])

  spec is_exact = quote.vat.makes(quote.total) and every stage in quote.stages {
    stage.vat.makes(stage.total) and stage.vat.percent == quote.vat.percent
  }

  claim if is_exact { shows_vat(result, quote.vat.percent) }

  var rows = List<Row>()
  for index, stage in quote.stages {
    invariant if is_exact { shows_vat(rows, quote.vat.percent) }

    rows.append(stage_rows(index + 1, stage))
  }

  rows.append(vat_rows(quote.vat))
  rows.push(:total(quote.total))
  rows.push(:in_one_stage(quote.in_one_stage))
  rows
}

fn stage_rows(number: Int, stage: Stage) -> List<Row> {
  claim charged(result) == charges_in(stage)
  claim ends_with_vat_and(result, stage.vat, [:stage_total(number, stage.total), :blank])
  claim if stage.vat.makes(stage.total) { shows_vat(result, stage.vat.percent) }

  var rows: List<Row> = [:heading("Stage {number}"), :blank]
  for area in stage.areas {
    rows.append(area_rows(area.number, area.quote, area.made_earlier))
  }

  for ahead in stage.made_ahead {
    rows.append(section("Made ahead for area {ahead.area}", replica_rows(ahead.replicas)))
  }

  add_closing_rows(
    edit rows,
    stage.color_trials,
    stage.treatment_minimums,
    stage.job_minimum,
    stage.vat,
    :stage_total(number, stage.total),
  )
  rows.push(:blank)
  rows
}

// This isn't a row of the table, since a long list would widen every other row.
fn left_out(areas: [Int]) -> Text {
  if areas.is_empty() { return "" }
  "Areas not quoted: {areas.map(number => "{number}").join(" ")}\n"
}

fn staged_loading_list(stages: [Stage]) -> Text {
  var rows = List<List<Text>>()
  for index, stage in stages {
    rows.append(load_rows(stage.kiln_loads, "in stage {index + 1}"))
  }

  loading_list(rows)
}
