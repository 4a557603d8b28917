// Prices and prints a job for the files of cases, and reads the printed quote back.
import ./damage_map
import ./quote { Quote }
import ./rates { Rates }
import ./report
import ./samples { sample_rates }
import ./schedule
import ./staged_quote { StagedQuote }

// A quote of either kind, and its report.
pub data Worked<Q> { quote: Q, text: Text }

pub fn at_once(map: [u8], her_rates: Rates = sample_rates()) -> Worked<Quote> {
  panel = damage_map.parse(map.utf8_lossy())
  priced = quote.price(panel, her_rates)
  Worked { quote: priced, text: report.text(panel, priced) }
}

// Each stage is given as it would be to `--stage`.
pub fn in_stages(
  map: [u8],
  stages: [Text],
  her_rates: Rates = sample_rates(),
) -> Worked<StagedQuote> {
  panel = damage_map.parse(map.utf8_lossy())
  priced = staged_quote.price(panel, her_rates, schedule.parse(stages))
  Worked { quote: priced, text: report.staged_text(panel, priced) }
}

// The report's lines, with single spaces between their words.
pub fn Worked.lines(self) -> List<Text> { @text.lines().map(line => line.words().list().join(" ")) }

fn Worked.sections(self) -> List<List<Text>> {
  @lines().split_where(line => line.is_empty()).map(section => copy section)
}

// The plan of the areas, with a slash between its rows.
pub fn Worked.plan(self) -> Text {
  expect @lines().first() == "Work areas"
  @sections()[0][1..].join(" / ")
}

// A line for each section between the plan and the loads. An area has just its number and total.
pub fn Worked.outline(self) -> List<Text> {
  @sections()[1..].filter(lines => not lines[0].starts_with("Kiln load")).map(lines => {
    if lines[0].starts_with("Area ") {
      "{lines[0].cut(':').0}{lines[lines.size - 1].trim_prefix("Area total")}"
    } else {
      lines.join(" / ")
    }
  })
}

// The areas' headings, as they're printed.
pub fn Worked.headings(self) -> List<Text> {
  @text.lines().filter(line => line.starts_with("Area ")).map(line => Text(line))
}

// An area's lines for its replicas and their firing.
pub fn Worked.replicas(self, area: Int) -> List<Text> {
  lines = @sections().first_where(it => it[0].starts_with("Area {area}:")) else []
  lines.filter(line => line.starts_with("replica") or line.starts_with("share"))
}

// A line for each kiln load, with its heading and then each of its patterns.
pub fn Worked.loads(self) -> List<Text> {
  (_, some(list)) = @text.cut_text("\n\nKiln load ") else return []
  "Kiln load {list}".replace("\n  ", " / ").lines().map(line => Text(line))
}
