// The plans that several files of worked examples add their own lines to.
import ./network { Faults }
import ./plan { Plan }
import ./runs { Run, audited_run, perfect, plan_of }

// Three stations in a row, ten minutes apart, each with a center and an engine of its own.
const row: Str = """
  type pumper
  center West
  center Middle
  center East
  station A in West
  station B in Middle
  station C in East
  road A to B takes 10
  road B to C takes 10
  engine A1 pumper at A
  engine B1 pumper at B
  engine C1 pumper at C
  district Aton needs 1 pumper at A
  district Bton needs 1 pumper at B
  district Cton needs 1 pumper at C

  """

// Runs the row with these lines added.
pub fn on_row(lines: [Str], faults: Faults = perfect) -> Run {
  audited_run(row_with(lines), faults)
}

pub fn row_with(lines: [Str]) -> Plan { plan_of([row, lines.join("\n")]) }

// A pumper at S, between two stations whose own engines are the only ones that fires can use.
pub fn hub(a_center: Str, b_center: Str, s_center: Str) -> Text {
  """
    type pumper
    type brush
    center North
    center South
    station A in {a_center}
    station B in {b_center}
    station S in {s_center}
    road S to A takes 10
    road S to B takes 10
    engine A1 brush at A
    engine B1 brush at B
    engine S1 pumper at S
    longest-move 15
    """
}
