// Runs of random plans. Each is audited, so a test that expects nothing more still checks the
// rules.
import random
import ./audit
import ./network { Faults }
import ./plan { Engine, Outage, Plan, Station }
import ./plan_file
import ./random_plans
import ./runs { audited_run, perfect, poor }
import ./simulation { Place }

// The rules are kept

test "any plan keeps the rules, and brings every crew home, over bad links" (seed: Int) {
  var rng = random.new(seed)
  plan = plan_file.parse(random_plans.plan_text(edit rng))
  _ = audited_run(plan, random_plans.faults(edit rng), seed)
}

fn check_varied_run(seed: Int) {
  var rng = random.new(seed)
  plan = random_plans.varied_plan(edit rng)
  _ = audited_run(plan, random_plans.faults(edit rng), seed)
}

test "the rules hold with single links down, and districts that only want cover" (seed: Int) {
  check_varied_run(seed)
}

// A generated test tries too few plans to meet the rarer cases.
test "the rules hold on two thousand plans with single links down, and districts that only want cover" {
  set_time_limit(120s)
  for seed in 0..2000 { check_varied_run(seed) }
}

test "any plan with ranks keeps the rules, and brings every crew home, over bad links" (seed: Int) {
  var rng = random.new(seed)
  plan = random_plans.ranked_plan(edit rng)
  _ = audited_run(plan, random_plans.faults(edit rng), seed)
}

test "every service of any plan is done, and the rules are kept, over bad links" (seed: Int) {
  var rng = random.new(seed)
  plan = random_plans.serviced_plan(edit rng)
  _ = audited_run(plan, random_plans.faults(edit rng), seed)
}

test "while outages hide promises, no engine goes twice to one fire, and the rules hold" {
  set_time_limit(120s)
  faults = each(perfect, Faults { loss: 20, repeats: 10, delay: 2 })
  for seed in 0..200 {
    var rng = random.new(seed)
    _ = audited_run(random_plans.cut_off_plan(edit rng), faults, seed)
  }
}

test "over perfect links, the only messages lost are those that an outage cuts" (seed: Int) {
  var rng = random.new(seed)
  plan = random_plans.varied_plan(edit rng)
  history = audited_run(plan, perfect, seed).history
  expect history.traffic.lost == audit.bulletins_cut(plan, history.minutes)
}

test "while no message is lost, no fire or gap is sent more engines than it needs" {
  set_time_limit(120s)
  spare_kind = each("light", "pumper")
  for seed in 0..200 {
    var rng = random.new(seed)
    plan = random_plans.rush_plan(edit rng, spare_kind)
    history = audited_run(plan, Faults { repeats: 20, delay: rng.between(1, 4) }, seed).history
    while_burning = history.moves.filter(move => move.left < 500)
    expect while_burning.all(move => move.reason is not :turned_back)

    // A fire may ask for an engine that a gap has asked for. The gap then asks for another at once,
    // and can get both.
    if spare_kind == "light" {
      expect while_burning.all(move => move.to is :fire(_) or audit.is_loan(move))
    }
  }
}

test "nothing is borrowed for services that are no longer than the longest move, over bad links" {
  set_time_limit(120s)
  for seed in 0..200 {
    var rng = random.new(seed)
    var plan = random_plans.serviced_plan(edit rng)
    plan.fires = []
    for edit service in plan.services { service.minutes = min(service.minutes, plan.longest_move) }

    expect audited_run(plan, random_plans.faults(edit rng), seed).history.moves
      .all(audit.is_service)
  }
}

// What makes no difference to the moves

// Each move, with its times counted from `start`.
fn moves_from(plan: Plan, start: Int) -> List<(Engine, Place, Int)> {
  var shifted = copy plan
  for edit fire in shifted.fires {
    fire.start += start
    fire.end += start
  }

  audited_run(shifted).history.moves.map(move => (move.engine, move.to, move.left - start))
}

test "over perfect links, the same fires get the same moves whenever they begin" {
  set_time_limit(120s)
  for seed in 0..200 {
    var rng = random.new(seed)
    plan = random_plans.row_plan(edit rng)
    expect moves_from(plan, 0) == moves_from(plan, 50)
  }
}

// The island's engine is always about to come out of the workshop, so the offers never rest, and no
// center can reuse its last ones.
test "over perfect links, a center that reuses its offers makes the moves that fresh ones would" {
  set_time_limit(120s)
  for seed in 0..300 {
    var rng = random.new(seed)
    plan = random_plans.serviced_plan(edit rng)
    if plan.outages.any(outage => outage.other is none) { continue }
    var busy = copy plan
    home = Station { index: plan.stations.size, center: plan.names.centers.size }
    island = Engine { index: plan.engines.size, kind: 0, home }
    busy.names.centers.push("Island")
    busy.names.stations.push("Quay")
    busy.names.engines.push("Ferry")
    busy.stations.push(home)
    busy.engines.push(island)
    for _ in 0..100 { random_plans.book(edit busy, island, 0, 5) }
    expect moves_from(busy, 0).filter(move => move.0 != island) == moves_from(plan, 0)
  }
}

test "districts that all have one rank get the moves that required ones would" {
  set_time_limit(120s)
  for seed in 0..300 {
    var rng = random.new(seed)
    plan = random_plans.county_plan(edit rng)
    var ranked = copy plan
    for edit district in ranked.districts { district.rank = 2 }
    expect moves_from(ranked, 0) == moves_from(plan, 0)
  }
}

// Gaps are filled, and crews come to rest

test "while fires burn on, every gap that a chain could fill gets filled" (seed: Int) {
  var rng = random.new(seed)
  var plan = plan_file.parse(random_plans.plan_text(edit rng))
  for edit fire in plan.fires { fire.end += 800 }
  audited_run(plan, Faults { loss: 10, repeats: 10, delay: 2 }, seed).check_lull(700, 800)
}

test "a gap is filled if any chain within the limit could fill it, whatever the limit" {
  set_time_limit(120s)
  for seed in 0..200 {
    var rng = random.new(seed)
    var plan = random_plans.valley_plan(edit rng)
    for limit in 1..=6 {
      plan.longest_chain = limit
      audited_run(plan, perfect, seed).check_lull(200, 300)
    }
  }
}

test "a gap is filled if a chain could fill it, wherever its reliefs would stand" {
  set_time_limit(120s)
  for seed in 0..300 {
    var rng = random.new(seed)
    plan = random_plans.towns_plan(edit rng)
    audited_run(plan, perfect, seed).check_lull(200, 300)
  }
}

// The links are perfect, since a lost or late message would break a cycle by luck.
test "centers settle on a chain, and finish it" {
  set_time_limit(120s)
  for seed in 0..2000 {
    var rng = random.new(seed)
    plan = random_plans.row_plan(edit rng)
    audited_run(plan, perfect, seed).check_lull(400, 500)
  }
}

test "a chain that can't be finished isn't begun, and doesn't hide one that can" {
  set_time_limit(120s)
  for seed in 0..2000 {
    var rng = random.new(seed)
    plan = random_plans.overlap_plan(edit rng)
    audited_run(plan, perfect, seed).check_lull(200, 300)
  }
}

// The kinds of plan whose districts overlap, so that only chains of up to four moves are sure to be
// found, and the minutes in which each has a lull.
table Crowded | lull_start: Int | lull_end: Int {
  county      | 400             | 500
  tangled     | 400             | 500
  ranked      | 420             | 500
  serviced    | 470             | 500
  garage      | 700             | 800
}

fn check_crowded(kind: Crowded, seed: Int, faults: Faults) {
  var rng = random.new(seed)
  plan = match kind {
    :county => random_plans.county_plan(edit rng)
    :tangled => random_plans.tangled_plan(edit rng)
    :ranked => random_plans.ranked_plan(edit rng)
    :serviced => random_plans.serviced_plan(edit rng)
    :garage => random_plans.garage_plan(edit rng)
  }

  audited_run(plan, faults, seed).check_lull(kind.lull_start, kind.lull_end, most_moves: 4)
}

test "where districts overlap and take different types, no gap is left that four moves could fill" {
  set_time_limit(120s)
  kind = each(Crowded.county, :tangled)
  faults = each(perfect, poor)
  for seed in 0..400 { check_crowded(kind, seed, faults) }
}

test "with ranks, the rules hold, nobody drives to and fro, and no gap is left that could be filled" {
  set_time_limit(120s)
  faults = each(poor, perfect)
  for seed in 0..500 { check_crowded(:ranked, seed, faults) }
}

test "with services, the rules hold, nobody drives to and fro, and no gap is left that could be filled" {
  set_time_limit(120s)
  faults = each(poor, perfect)
  for seed in 0..300 { check_crowded(:serviced, seed, faults) }
}

// Returns and deadlocks

test "where stations have several engines, none is lent in place of a return, and gaps are filled" {
  set_time_limit(120s)
  faults = each(poor, perfect)
  for seed in 0..400 { check_crowded(:garage, seed, faults) }
}

// This adds services, and perhaps cuts one link until the fires are out.
test "with services and outages, no engine is lent in place of a return, and crews come to rest" {
  set_time_limit(120s)
  for seed in 0..300 {
    var rng = random.new(seed)
    var plan = random_plans.garage_plan(edit rng)
    for _ in 0..rng.below(4) {
      engine = plan.engines[rng.below(plan.engines.size)]
      random_plans.book(edit plan, engine, rng.below(200), rng.between(1, 90))
    }

    if plan.names.centers.size > 1 and rng.chance(0.3) {
      start = rng.below(250)
      end = if rng.chance(0.5) { 800 } else { 300 }
      plan.outages.push(Outage { center: 0, other: 1, start, end })
    }

    faults = if seed % 3 == 0 { poor } else { perfect }
    expect audited_run(plan, faults, seed).is_at_rest(700, 800)
  }
}

test "over perfect links, crews are forced home a minute after they're deadlocked, and only then" {
  set_time_limit(120s)
  for seed in 0..2000 {
    var rng = random.new(seed)
    plan = random_plans.county_plan(edit rng)
    forced = audited_run(plan, perfect, seed).forced_returns()
    if forced > 0 { _ = audited_run(plan, random_plans.faults(edit rng), seed) }
  }
}
