// Plans that a long random search found, because each reaches a state that few others do. They're
// written out in found_plans/, so that a change to a generator can't change what they test.
import ./network { Faults }
import ./plan { Plan }
import ./plan_file
import ./runs { Run, audited_run, perfect, poor }
import ./simulation

const files = embed "found_plans/"

fn found(name: Str) -> Plan {
  (_, bytes) = files.first_where(((file, _)) => file == "{name}.plan") else panic("no such plan")
  plan_file.parse(bytes.utf8() else panic("a plan is text"))
}

// Runs the plan over perfect links. It must be at rest in these minutes, with no gap left that four
// moves could fill.
fn settled(name: Str, start: Int, end: Int) -> Run {
  run = audited_run(found(name))
  run.check_lull(start, end, most_moves: 4)
  run
}

// Fires

test "a fire doesn't wait on an old offer, over bad links" {
  _ = audited_run(found("old-offer"), Faults { loss: 80, repeats: 11, delay: 15 }, 100226)
}

// Chains

test "a chain doesn't count on its own held engine as a relief" {
  audited_run(found("held-engine-as-relief")).check_lull(400, 500)
}

test "a chain isn't dropped because its own first link is now a borrowed crew" {
  _ = settled("borrowed-first-link", 400, 500)
}

test "a chain can pass along a district, with each link relieved within it" {
  _ = settled("chain-along-a-district", 400, 500)
}

test "an engine is given up to a higher chain as its relief for a lower one sets off" {
  _ = settled(each("given-up-as-relief-leaves-1", "given-up-as-relief-leaves-2"), 420, 500)
}

// The higher gap's chain is only short enough while the lower one's reliefs are on the road.
test "a chain that has begun isn't dropped for a higher one that would also fill its gap" {
  _ = settled("two-chains-for-one-gap", 420, 500)
}

test "a chain keeps its relief, when the engines that could replace it would come at different times" {
  _ = settled("staggered-arrivals", 420, 500)
}

// README.md lists this as a known limit. The run isn't audited, since the audit would count these
// rows as one chain.
test "a relief can end up freeing its engine for another gap, so that five moves are linked" {
  plan = found("five-linked-moves")
  run = Run { plan, history: simulation.run(plan, perfect, 1) }
  expect plan.longest_chain == 4 and run.history.is_settled
  rows = run.report().lines().map(line => line.words().list().join(" "))
  expect rows.has("e8-0 s8 s7 98 98 104 105 cover d13, to free e7-1")
  expect rows.has("e7-1 s7 s3 98 105 116 117 cover d3, to free e3-1")
  expect rows.has("e3-1 s3 s4 98 117 133 134 cover d4, to free e4-0")
  expect rows.has("e4-0 s4 s5 98 134 157 158 cover d5, to free e5-0")
  expect rows.has("e5-0 s5 s7 145 145 149 150 cover d13")
}

// Returns in place of loans

test "a lower district doesn't borrow in place of an engine whose loan a return has replaced" {
  _ = settled("replaced-loan", 700, 800)
}

test "a return is found, though the crew that it frees could also have gone without it" {
  _ = settled(each("freed-crew-already-spare-1", "freed-crew-already-spare-2"), 700, 800)
}

test "a gap that's waiting for a return looks past an engine that would keep a crew" {
  expect settled("second-choice", 700, 800).loans().departures().has("e3-1 s3>s1 240")
}

test "no deadlock forms where it takes several crews' returns together to do a loan's job" {
  expect settled(each("returns-together-1", "returns-together-2"), 700, 800).forced_returns() == 0
}

test "a return is found, though wide districts only allow its chain in some orders" {
  (name, faults) = each(
    ("returns-in-order-1", perfect),
    ("returns-in-order-2", perfect),
    ("returns-in-order-3", poor),
  )
  expect audited_run(found(name), faults, 693816).is_at_rest(700, 800)
}

// Deadlocks

test "every crew gets home from plans that once ended in deadlock, over bad links" {
  (name, faults, seed) = each(
    ("lossy-deadlock-1", Faults { loss: 40, repeats: 56, delay: 1 }, 429),
    ("lossy-deadlock-2", Faults { loss: 40, repeats: 12, delay: 8 }, 5490),
    ("lossy-deadlock-3", Faults { loss: 20, repeats: 25, delay: 8 }, 12227),
    ("lossy-deadlock-4", Faults { loss: 20, repeats: 56, delay: 8 }, 17852),
    ("lossy-deadlock-5", Faults { loss: 60, repeats: 17, delay: 8 }, 19817),
    ("lossy-deadlock-6", Faults { loss: 80, repeats: 20, delay: 15 }, 25579),
    ("lossy-deadlock-7", Faults { loss: 60, repeats: 11, delay: 8 }, 28271),
    ("lossy-deadlock-8", Faults { loss: 0, repeats: 10, delay: 15 }, 28901),
  )
  _ = audited_run(found(name), faults, seed)
}

test "crews that wait for each other in one or two centers all go home" {
  (name, faults, seed) = each(
    ("ring-in-one-center-1", Faults { loss: 40, repeats: 56, delay: 15 }, 1306),
    ("ring-in-one-center-2", Faults { loss: 20, repeats: 3, delay: 8 }, 10590),
    ("ring-in-two-centers-1", Faults { loss: 40, repeats: 17, delay: 15 }, 1028),
    ("ring-in-two-centers-2", Faults { loss: 80, repeats: 36, delay: 8 }, 2414),
    ("ring-in-two-centers-3", Faults { loss: 80, repeats: 2, delay: 1 }, 3895),
    ("ring-in-two-centers-4", Faults { loss: 60, repeats: 50, delay: 8 }, 6756),
    ("ring-in-two-centers-5", Faults { loss: 60, repeats: 4, delay: 1 }, 46793),
  )
  expect audited_run(found(name)).forced_returns() >= 2
  _ = audited_run(found(name), faults, seed)
}

test "crews that wait for each other in three or four centers all go home" {
  expect settled(
    each("ring-in-many-centers-1", "ring-in-many-centers-2", "ring-in-many-centers-3"),
    700,
    800,
  ).forced_returns() >= 3
}

// If one stayed behind, its district would borrow in a ring again, and so on for ever.
test "with ranks, a crew doesn't stay behind to cover for another that's being forced home" {
  _ = settled("left-behind-1", 420, 500)
  expect settled("left-behind-2", 700, 800).forced_returns() >= 2
}
