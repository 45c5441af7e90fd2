// Reads a report back, as an operator would.
import decimal
import ./diagnosis { Diagnosis, diagnose }
import ./model { Case }
import ./report

// A line at the margin, and the cells of each indented line below it.
data Section { heading: Text, rows: List<List<Text>> = [] }

pub type Printout { pub diagnosis: Diagnosis, pub text: Text, sections: List<Section> }

pub fn Printout.of(case: Case) -> Printout {
  diagnosis = diagnose(case.plant, case.days)
  text = report.of_days(case.plant, case.days, diagnosis)
  var sections = List<Section>()
  for line in text.lines() {
    if line.starts_with(" ") {
      cells = line.split_text("  ").filter(cell => not cell.is_blank())
      sections[sections.size - 1].rows.push(cells.map(cell => "{cell.trim()}"))
    } else {
      sections.push(Section { heading: line })
    }
  }

  Printout { diagnosis, text, sections }
}

fn Printout.sections_under(self, start: Str) -> List<Section> {
  @sections.filter(section => section.heading.starts_with(start))
}

// The headings that start like this.
pub fn Printout.headings(self, start: Str) -> List<Text> {
  @sections_under(start).map(section => section.heading)
}

// The rows under the headings that start like this.
pub fn Printout.rows(self, start: Str) -> List<List<Text>> {
  @sections_under(start).flat_map(section => section.rows)
}

// The days' rows in every table of flows, with none for a cell that has no number.
pub fn Printout.flows(self) -> List<List<Int?>> {
  @sections_under("Flows")
    .flat_map(section => section.rows[1..].filter(cells => cells.size > 1))
    .map(cells => cells[1..].map(cell => flow_in(cell)))
}

pub fn flow_in(cell: Str) -> Int? { decimal.read(cell.trim_prefix("*"), 3) }

// The least and the most that a meter is said to read high by, in hundredths of a percent.
pub fn range_in(finding: Str) -> (Int, Int?) {
  range = finding.cut_text(" if it reads ").1 else panic("{finding}")
  match range.words().list() {
    ["at", "least", from, "high"] => (hundredths(from), none)
    [only, "high"] => (hundredths(only), hundredths(only))
    [only, "low"] => (-hundredths(only), -hundredths(only))
    [from, "to", to, "high"] => (hundredths(from), hundredths(to))
    [from, "to", to, "low"] => (-hundredths(to), -hundredths(from))
    else => panic("{finding}")
  }
}

// A percentage such as "7.92%", in hundredths.
fn hundredths(word: Str) -> Int {
  number = word.strip_suffix("%") else panic("'{word}' has no percent sign")
  decimal.read(number, 2) else panic("'{word}' isn't a percentage")
}
