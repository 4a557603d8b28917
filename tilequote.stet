// Prices the restoration of a painted tile panel from a damage map. This is all that another
// program can use. README.md describes the map and the rates, and says what's proved.

pub module

import ./src/area_quotes
import ./src/areas
import ./src/color_trials
import ./src/damage_map
import ./src/kiln
import ./src/minimums
import ./src/money
import ./src/panel
import ./src/quote
import ./src/rates
import ./src/rates_file
import ./src/replicas
import ./src/report
import ./src/schedule
import ./src/stage_quotes
import ./src/staged_quote
import ./src/steps
import ./src/treatments
import ./src/vat

pub type Euros = money.Euros
pub type Price = money.Price

// The survey.
pub type Panel = panel.Panel
pub type Condition = panel.Condition
pub type Defects = panel.Defects
pub type Position = panel.Position

// The rates.
pub type Rates = rates.Rates
pub type Treatment = rates.Treatment
pub type Steps = steps.Steps
pub type Setup = rates.Setup
pub type Pattern = rates.Pattern
pub type Kiln = rates.Kiln
pub type Capacity = rates.Capacity
pub type Percent = vat.Percent

// The quote.
pub type Quote = quote.Quote
pub type AreaQuote = area_quotes.AreaQuote
pub type Method = areas.Method
pub type Line = treatments.Line
pub type Replica = kiln.Replica
pub type Load = kiln.Load
pub type ColorTrial = color_trials.ColorTrial
pub type TreatmentMinimum = minimums.TreatmentMinimum
pub type TopUp = minimums.TopUp
pub type Vat = vat.Vat

// The quote in stages.
pub type StagedQuote = staged_quote.StagedQuote
pub type Stage = stage_quotes.Stage
pub type StagedArea = stage_quotes.StagedArea
pub type MadeEarlier = stage_quotes.MadeEarlier
pub type MadeAhead = stage_quotes.MadeAhead

// The failures.
pub type MapProblem = damage_map.Problem
pub type BadTile = damage_map.BadTile
pub type RatesProblem = rates_file.Problem
pub type UnpricedStep = quote.UnpricedStep
pub type UnpricedPattern = replicas.UnpricedPattern
pub type TooLarge = money.TooLarge
pub type BadStage = schedule.BadStage
pub type StageProblem = schedule.Reason

// Reads a damage map, which has a line for each row and a word for each tile.
pub fn parse_map(text: Str) -> Panel fails MapProblem {
  claim same as damage_map.parse

  damage_map.parse(text)
}

// Reads the rates from JSON.
pub fn parse_rates(source: [u8]) -> Rates fails RatesProblem {
  claim same as rates_file.parse

  rates_file.parse(source)
}

pub fn price(panel: Panel, rates: Rates) -> Quote fails UnpricedStep | UnpricedPattern | TooLarge {
  claim same as quote.price

  quote.price(panel, rates)
}

// Writes out the quote that `price` gave for this panel, as the command does.
pub fn report_text(panel: Panel, quote: Quote) -> Text {
  claim same as report.text

  report.text(panel, quote)
}

// Prices the work in stages, each of which lists its areas by their numbers in the ordinary quote.
pub fn price_in_stages(panel: Panel, rates: Rates, stages: [List<Int>]) -> StagedQuote
    fails UnpricedStep | UnpricedPattern | TooLarge | BadStage {
  claim same as staged_quote.price_by_numbers

  staged_quote.price_by_numbers(panel, rates, stages)
}

// Writes out the quote that `price_in_stages` gave for this panel, as the command does.
pub fn staged_report_text(panel: Panel, quote: StagedQuote) -> Text {
  claim same as report.staged_text

  report.staged_text(panel, quote)
}
