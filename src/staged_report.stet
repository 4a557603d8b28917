// Writes a quote in stages, from the same rows as an ordinary one.
part of report

pub fn staged_text(panel: Panel, quote: StagedQuote) -> Text {
  charges = table_of(staged_rows(quote)) + left_out(quote.areas_not_quoted)
  "Work areas\n{plan(panel, quote.ordinary.areas)}\n{charges}{staged_loading_list(quote.stages)}"
}

fn staged_rows(quote: StagedQuote) -> List<Row> {
  var rows = List<Row>()
  for index, stage in quote.stages { rows.append(stage_rows(index + 1, stage)) }
  rows.push(:total(quote.total))
  rows.push(:in_one_stage(quote.in_one_stage))
  rows
}

fn stage_rows(number: Int, stage: Stage) -> List<Row> {
  var rows: List<Row> = [:heading("Stage {number}"), :blank]
  for area in stage.areas {
    rows.append(area_rows(area.number, area.quote, area.made_earlier))
  }

  for ahead in stage.made_ahead {
    rows.append(section("Made ahead for area {ahead.area}", replica_rows(ahead.replicas)))
  }

  rows.append(section("Color trials", trial_rows(stage.color_trials)))
  rows.append(section("Site minimums", minimum_rows(stage.treatment_minimums, stage.job_minimum)))
  rows.push(:stage_total(number, stage.total))
  rows.push(:blank)
  rows
}

// This isn't a row of the table, since a long list would widen every other row.
fn left_out(areas: [Int]) -> Text {
  if areas.is_empty() { return "" }
  "Areas not quoted: {areas.map(number => "{number}").join(" ")}\n"
}

fn staged_loading_list(stages: [Stage]) -> Text {
  var rows = List<List<Text>>(), fired: Size = 0
  for index, stage in stages {
    rows.append(load_rows(stage.kiln_loads, fired, "in stage {index + 1}"))
    fired += stage.kiln_loads.size
  }

  loading_list(rows)
}
