// Decides which tables of flows the operator gets, and what's known of each flow in them.
import ./as_read
import ./balance { Outcome }
import ./checks
import ./diagnosis { Diagnosis }
import ./fault
import ./plant { Plant }
import ./readings { Day }
import ./spell { Fit, Run }
import ./volume { Volume }

// Which days a table has, and which meters it trusts.
pub type Scope =
  | every_day                        // trusts every meter
  | at_fault(meter: Size, fit: Fit)  // trusts all but this one, on the days that it explains
  | outside_spell(Run)               // trusts every meter

// The flows depend on which suspect is to blame, so each that could be gets a table of its own. If
// there are no suspects, each meter that could be reading low does.
pub fn scopes(days: [Day], diagnosis: Diagnosis) -> List<Scope> {
  suspects = diagnosis.suspects()
  candidates = if suspects.is_empty() { diagnosis.low_meters() } else { suspects }
  culprits = candidates.filter_map(meter => diagnosis.fits[meter].map(fit => (meter, fit)))
  if culprits.is_empty() { return [:every_day] }

  var scopes = culprits.map(((meter, fit)) => Scope.at_fault(meter, fit))
  if culprits.any(((_, fit)) => not fit.run.is_all_of(days)) and diagnosis.spell is some(run) {
    scopes.push(:outside_spell(run))
  }

  scopes
}

fn Scope.has_day(self, at: Size) -> Bool {
  match self {
    :every_day => true
    :at_fault(_, fit) => fit.run.has(at)
    :outside_spell(run) => not run.has(at)
  }
}

// Where a link's flow comes from on a day with no gaps.
pub type Column = metered | inferred | on_loop

pub type Cell =
  | known(Volume)   // from where its column says
  | filled(Volume)  // inferred, as its meter wasn't read
  | hidden          // unknown, though a full row would have given it
  | on_loop         // unknown on any day

// A day with a mismatch has no cells, unless a meter is blamed for it.
pub data Row { day: Size, cells: List<Cell>? }

pub data Table { columns: List<Column>, rows: List<Row> }

pub fn Table.of(plant: Plant, days: [Day], outcomes: [Outcome], scope: Scope) -> Table {
  trusted = if scope is :at_fault(meter, _) { plant.with_meter(meter, none) } else { plant }
  var determined = as_read.answers(trusted, determined_flows)
  in_full_row = determined.in_full_row()
  columns =
    List.filled_by(plant.links.size, at => column(trusted.links[at].is_metered(), in_full_row[at]))

  var rows = List<Row>()
  for at, day in days {
    if not scope.has_day(at) { continue }
    cells = flows_on(plant, day, outcomes[at], scope).map(flows => {
      is_known = determined.on(day)
      List.filled_by(
        flows.size,
        link => cell(columns[link], is_known[link], day.bands[link] is not none, flows[link]),
      )
    })

    rows.push(Row { day: at, cells })
  }

  Table { columns, rows }
}

fn flows_on(plant: Plant, day: Day, outcome: Outcome, scope: Scope) -> List<Volume>? {
  if scope is :at_fault(meter, fit) { return fault.flows_at_fault(plant, day, meter, fit.ratios) }
  if outcome is :balanced(flows) { flows } else { none }
}

fn determined_flows(plant: Plant) -> List<Bool> {
  List.filled_by(plant.links.size, link => checks.is_determined(plant, link))
}

table column(is_metered: Bool, is_determined: Bool) -> Column {
  true | _     => :metered
  _    | true  => :inferred
  _    | false => :on_loop
}

// Gaps can only hide flows that a full row would give, and never reveal one.
table cell(source: Column, is_determined: Bool, was_read: Bool, flow: Volume) -> Cell {
  :on_loop | _     | _     | _ => :on_loop
  _        | false | _     | _ => :hidden
  :metered | true  | false | _ => :filled(flow)
  _        | true  | _     | _ => :known(flow)
}

// What has to be explained below a table.
pub type Note = inferred | hidden | on_loop | no_flows

pub fn Table.notes(self) -> List<Note> {
  var notes = List<Note>()
  if @columns.any(source => source != :metered) or @any_cell(found => found is :filled(_)) {
    notes.push(:inferred)
  }

  // Both kinds of unknown flow look the same, so they share one note.
  if @any_cell(found => found is :hidden) {
    notes.push(:hidden)
  } else if @columns.has(:on_loop) {
    notes.push(:on_loop)
  }

  if @rows.any(row => row.cells is none) { notes.push(:no_flows) }
  notes
}

fn Table.any_cell(self, is_wanted: fn(Cell) -> Bool) -> Bool {
  @rows.any(row => row.cells is some(cells) and cells.any(is_wanted))
}
