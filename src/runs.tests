// How the tests run a plan, and read what happened. Every run gets every audit that can judge it.
import ./audit
import ./deadlock_audit
import ./lull
import ./network { Faults }
import ./plan { Plan }
import ./plan_file
import ./report
import ./report_audit
import ./return_audit
import ./simulation { History, Move, Place }

pub const perfect: Faults = Faults {}
pub const usual: Faults = Faults { loss: 10, repeats: 5, delay: 2 }  // the command's defaults
pub const poor: Faults = Faults { loss: 20, repeats: 10, delay: 3 }

pub data Run { plan: Plan, history: History }

// Runs a plan that must end with every crew at home.
pub fn audited_run(plan: Plan, faults: Faults = perfect, seed: Int = 1) -> Run {
  run = Run { plan, history: simulation.run(plan, faults, seed) }
  expect run.history.is_settled
  audit.check_history(plan, run.history)
  run.check_so_far(faults)
  run
}

// Runs a plan that must be stopped first. `audit.check_history` follows every crew home, so it
// can't judge one.
pub fn stopped_run(plan: Plan, faults: Faults = perfect) -> Run {
  run = Run { plan, history: simulation.run(plan, faults, 1) }
  expect not run.history.is_settled
  run.check_so_far(faults)
  run
}

// The audits that don't need the run to have settled.
fn Run.check_so_far(self, faults: Faults) {
  deadlock_audit.check_forced_returns(@plan, @history)
  return_audit.check_loans(@plan, @history, faults)
  report_audit.check_report(@plan, @history, @report())

  // Nothing says how soon a deadlock is seen, if news of it can be lost or late.
  if faults == perfect and @plan.outages.is_empty() { deadlock_audit.check_timing(@plan, @history) }
}

pub fn plan_of(lines: [Str]) -> Plan { plan_file.parse(lines.join("\n")) }

// An audited run of a plan that's written out, over perfect links.
pub fn example(lines: [Str]) -> Run { audited_run(plan_of(lines)) }

// The departures of an example's shifts, which is what most tests compare.
pub fn shifts(lines: [Str]) -> List<Text> { example(lines).shifts().departures() }

// Nobody moves from `start` until `end`, and no gap is left that a chain could fill. Only the test
// knows when its plan has such a lull, and how long a chain is sure to be found in it.
pub fn Run.check_lull(self, start: Int, end: Int, most_moves: Int = 99) {
  lull.check_lull(@plan, @history, start, end, most_moves)
}

// The same run, with only the moves that begin from `start` until `end`.
pub fn Run.between(self, start: Int, end: Int = Int.max_value()) -> Run {
  @only(move => start <= move.left < end)
}

fn Run.only(self, is_wanted: fn(Move) -> Bool) -> Run {
  Run { plan: @plan, history: History { ..@history, moves: @history.moves.filter(is_wanted) } }
}

pub fn Run.loans(self) -> Run { @only(audit.is_loan) }

// A shift is a drive from one station to another, whether it's a loan or a return.
pub fn Run.shifts(self) -> Run {
  @only(move => move.from is :station(_) and move.to is :station(_) and not audit.is_service(move))
}

pub fn Run.is_at_rest(self, start: Int, end: Int) -> Bool {
  not @history.moves.any(move => start <= move.left < end)
}

pub fn Run.forced_returns(self) -> Int { @history.moves.count(deadlock_audit.is_forced) }

// Each move, as "engine from>to", or "engine service".
pub fn Run.routes(self) -> List<Text> { @history.moves.map(move => @route(move)) }

// Each route, and the minute that it began.
pub fn Run.departures(self) -> List<Text> {
  @history.moves.map(move => "{@route(move)} {move.left}")
}

// Each route, and the minutes that it began and ended.
pub fn Run.trips(self) -> List<Text> {
  @history.moves.map(move => "{@route(move)} {move.left}-{move.arrived else -1}")
}

// Each period in which a district was uncovered, as "district start-end".
pub fn Run.gaps(self) -> List<Text> {
  @plan.districts.flat_map(
    district => @history.gaps[district.index].periods.map(
      gap => "{@plan.names.districts[district.index]} {gap.start}-{gap.end}"
    )
  )
}

pub fn Run.report(self) -> Text { report.render(@plan, @history) }

fn Run.route(self, move: Move) -> Text {
  engine = @plan.names.engines[move.engine.index]
  if audit.is_service(move) { return "{engine} service" }
  "{engine} {@name(move.from)}>{@name(move.to)}"
}

fn Run.name(self, place: Place) -> Text {
  match place {
    :station(station) => @plan.names.stations[station.index]
    :fire(fire) => @plan.names.fires[fire]
  }
}
