# moveup

When a wildfire draws away every nearby engine, others have to move into the empty stations.
`moveup` lets a planner try that out. It reads a plan of stations, engines and fires, and simulates
dispatch centers that arrange the moves among themselves over unreliable links. It prints the moves,
the return of borrowed crews, and the minutes that each district was uncovered.

## A first run
This plan is in examples/short.plan. It has three stations in a row, and a fire takes Oak's engine.

    type pumper
    center Valley
    station Oak in Valley
    station Elm in Valley
    station Ash in Valley
    road Oak to Elm takes 10
    road Elm to Ash takes 10
    engine O1 pumper at Oak
    engine E1 pumper at Elm
    engine A1 pumper at Ash
    district Oakton needs 1 pumper at Oak
    district Elmton needs 1 pumper at Elm
    longest-move 15
    fire Ridge needs 1 pumper at 5 past Oak from 10 to 100

Build the program, and give it the plan:

    stet build
    tmp/main examples/short.plan

It prints this report, in which every time is a minute of the run:

    Moves
    engine  from        to          asked  left  arrived  confirmed  purpose
    O1      Oak         Ridge fire     10    10       15          -  fight the fire
    A1      Ash         Elm            10    10       20         21  cover Elmton, to free E1
    E1      Elm         Oak            10    21       31         32  cover Oakton
    O1      Ridge fire  Oak             -   100      105        107  return
    E1      Oak         Elm             -   107      117        118  return
    A1      Elm         Ash             -   118      128        129  return

    Borrowed crews
    engine  home  lent to  left  back  minutes away
    A1      Ash   Elm        10   129           119
    E1      Elm   Oak        21   118            97

    Fires
    fire   burned  engines  first in  last in
    Ridge  10-100  1 of 1         15       15

    Districts
    district  center  required  minutes uncovered  when
    Oakton    Valley  yes                      22  10-32
    Elmton    Valley  yes                       0  -

    Required districts were uncovered for 22 minutes in all.
    Messages: 47 sent, 7 lost, 4 repeated.
    The run ended at minute 129, with every crew at home.

The fire leaves Oakton uncovered. A1 is spare, but Ash is too far from Oak for it to go there. E1 is
near enough, but Elmton needs it. So A1 drives to Elm, and only then does E1 drive to Oak. After the
fire, they go home in the opposite order. An engine only counts at a station once its arrival is
`confirmed`. A period such as `10-32` includes its first minute and not its last.

examples/wildfire.plan is a larger plan with three centers, and examples/wildfire.report is its
report. Options make the links better or worse:

    tmp/main examples/wildfire.plan --loss 60 --delay 8 --seed 2

| Option | Meaning | Default |
|-|-|-|
| `--loss N` | the percentage of messages that are lost | 10 |
| `--repeats N` | the percentage of the rest that come twice | 5 |
| `--delay N` | a message takes from 1 to N minutes | 2 |
| `--seed N` | chooses which messages suffer, so that a run can be repeated | 1 |

With no file, the program reads standard input. It exits with 0 if every crew got home, and with 1
if some weren't confirmed home a week after the last fire, service and outage. It exits with 2 for a
bad plan or option, and with 3 if the report couldn't be written.

## Writing a plan
Each line is one statement, and `#` begins a comment. A name is one word, and is declared before
it's used. Numbers are whole, and at most 1,000,000. Lists have commas and no spaces.

| Statement | Meaning |
|-|-|
| `type pumper` | a type of engine |
| `center Valley` | a dispatch center |
| `station Oak in Valley` | a station, and the center that runs it |
| `road Oak to Elm takes 12` | minutes, either way. Engines take the quickest route |
| `engine E1 pumper at Oak` | an engine, its type and its home |
| `district Town needs 1 pumper,brush at Oak,Elm` | a required district, which is covered while that many engines, of any of those types, stand at any of those stations |
| `district Park wants 1 brush at Elm` | a district that's reported on, but neither borrows an engine nor holds one back |
| `district Park wants 1 brush at Elm rank 2` | a ranked district, which borrows too. The rank is 1, 2 or 3 |
| `fire Ridge needs 4 pumper,brush at 20 past Elm from 10 to 300` | an incident 20 minutes beyond Elm, whose center finds its engines |
| `service E1 at 100 takes 60` | books the engine into the workshop for 60 minutes, due at minute 100 |
| `outage Valley Hills from 8 to 14` | cuts that link. With one center, it cuts all of that center's links |
| `longest-move 15` | the furthest from its home that a crew gives cover, which is 30 minutes by default |
| `longest-chain 3` | the most engines that shift to fill one gap, which is 3 by default. With 0 nothing is lent, which shows what lending gains |

A district's stations must all belong to one center. A station may serve several districts, and an
engine there counts for them all. A plan is refused if a required or ranked district is uncovered
with every engine at home.

## The words that are used here
- A **gap** is a required or ranked district that has too few engines.
- A district **relies on** an engine if it would be short without it. An engine is **spare** if no
  required or ranked district relies on it.
- A **loan** sends an engine to give cover at another station. Its crew is **borrowed** until it
  **returns** home. It's **lent on** if it's sent from there to give cover somewhere else.
- An engine is **held** if its center has agreed to lend it, but a district can't do without it yet.
  Its **relief** is the engine that comes to take its place. Above, E1 is held and A1 is its relief.
- A **chain** is the loan that fills a gap, with its relief, that one's relief, and so on. Each of
  those moves is a **link** of the chain.
- A loan **keeps** a spare crew if a district would then rely on that crew, so that it has to stay.
- Borrowed crews are **deadlocked** if they only wait for each other, as when two have swapped
  stations. A **forced return** sends such a crew home, though that leaves a gap.

## How the centers work
No center sees the whole state. Each minute, each sends the others a bulletin with its offers,
requests and promises, so the next bulletin makes up for a lost one. These are the main rules, and
NOTES.md has the finer ones.

1. A fire's center requests the nearest engines. Its waiting fires choose in the order that they
   began, and those that began together in the plan's order, but a request that already stands is
   kept. Each fire takes the nearest engine that will do, even the only one of a type that the next
   needs, but never one that it has turned back.
2. A center with a gap requests the engine that could fill it soonest. If that engine's center can
   do without it, it promises the engine, which leaves at once.
3. Otherwise that center holds the engine, and requests a relief for it in the same way. The relief
   may go to any station where it adds to the cover of every district that's holding the engine
   back. The soonest wins, and on a tie the held engine's own station. A chain runs one link at a
   time, from its far end. It keeps crews near home, but it's no quicker than one long drive.
4. A crew radios its arrival until it's heard. Only then does its engine count, and only then can it
   be promised again.
5. A borrowed crew is sent home as soon as it's spare. That frees the next, and so unwinds the
   chain.
6. No engine is lent if that would keep a spare crew whose return would do the loan's job, which is
   to fill the gap or to free the held engine. The return may do so directly, or by freeing the crew
   that covers for it, and so on along a chain. The crew goes home even if the loan would have come
   sooner, and the district may borrow any other engine meanwhile. A loan that no return could
   replace is made, though it keeps a spare crew.
7. Borrowed crews are deadlocked when none of them can be spared, and every required or ranked
   district that relies on one of them has all of its own engines standing at home, apart from those
   crews. A crew that's still covering for an engine at a fire or in for a service, directly or
   along a chain, isn't deadlocked. Deadlocked crews are forced home once the centers can tell. The
   report marks those returns, and counts the gaps that they leave. Those districts wait for their
   own engines, and don't borrow again.

### Ranks
Required districts rank highest, then come 1, 2 and 3, and last those with no rank. Every move of a
chain has the rank of the gap at its head.
- Only a district that ranks as high as a move holds its engine for a relief. Lower ones are left
  uncovered, and borrow in their turn from that minute. The soonest engine still wins.
- After its fires, a center serves the gaps that it knows of by rank. An engine that's only asked
  for, or held, for a lower gap is given up to a higher one.
- A borrowed crew that can't be spared may be lent on, if every district that relies on it ranks
  below the move. It drives straight to its new station, which must be its home or within
  `longest-move` of it, though the drive may be longer. It keeps one row under Borrowed crews, where
  `lent to` lists its stations.
- The report shows each district's rank under `required`, and has a total for each rank in the plan.

### Services
The work is done at the engine's home, and a run waits for all of it.
- A service begins in the first minute, from the due one on, in which the center counts the engine
  at home. It comes before any other order, even a fire's, and waits for no relief. An engine's
  bookings are done in the order that they're due, and on a tie in the plan's order.
- A crew that's on the road or at a fire finishes that first. One that's on loan is called home, but
  **only once it can be spared**, since a required or ranked district would otherwise be left
  uncovered.
- A service works like a drive from the engine's home to its home. The engine counts for no district
  and takes no orders until that arrival is confirmed. Its center borrows from the minute that the
  work begins, but not for a service of `longest-move` minutes or less.
- Its row under Moves has the due minute under `asked`, and the purpose `service`. It isn't a loan.

### Which chains are found
Centers pass over a chain that can't be finished, as examples/unfilled.plan shows. Once nothing else
is changing and messages get through, a gap is filled if a chain of **up to four moves** could fill
it, within the plan's limits and with one relief at most for each engine. A spare crew's return may
do part of that chain's work. NOTES.md says what counts as a relief, and the known limits give the
exceptions.

## Known limits
No plan is known in which a crew stays away, a service is left undone, or crews drive to and fro for
as long as a fire burns. These are the known shortfalls:
- **A chain of five or more moves can be missed.** Such chains are used, but where districts
  overlap, one may be missed, or be begun again and again, though less and less often.
- **Two chains that begin together can spoil each other.** A relief can then make a few wasted
  trips. Once it has made two, its gap pauses so that the other chain can finish, and meanwhile only
  takes an engine that needs no relief. The gap waits out that pause, though a chain could fill it.
- **A borrowed crew can keep a nearby gap open.** A district with a borrowed crew only lets an
  engine go for a relief that comes to it directly. So a gap can stay open for a whole fire, if its
  only chain would need a later link to do that.
- **The rows can show more linked moves than `longest-chain`.** A relief that was sent for one gap
  can end up freeing its engine for another. To see it, run src/found_plans/five-linked-moves.plan,
  which is `garage_plan` 352185, with `--loss 0 --repeats 0 --delay 1`.
- **Crews can still swap stations.** A center goes by what it has heard, so old or lost news of
  another center can hide a chain of returns, and the loan is then made. A swap can also form when
  the borrowed crew couldn't be spared as the engine left, as when it was at a fire. And where wide
  districts overlap, not every order of returns is tried, so a chain that only works in one order
  might be missed, though no such plan is known. In each case, the crews are forced home once
  they're deadlocked.
- **A deadlock can form again.** With several ranks and overlapping districts, over links that lose
  or delay messages, one center can miss a deadlock that another ends. It can then form again, each
  time until both see it together. In the worst plans found, crews went round three times, for about
  six hours.
- **A service can be as late as a fire is long,** since a crew on loan stays while it's relied on.
- **Large plans take time.** Three days of a state with 36 centers and 1,200 engines take a few
  seconds, or about twice as long if its districts overlap throughout. With that and a
  `longest-move` of 45 minutes or more, a run can take over a minute. Each rank that a plan uses
  adds to the time, and with all three it's about three times as long again. Three days of a city
  with 64 stations close together take under a second with one fire, and a few seconds with a new
  one every hour. Every minute up to the end of the last service is simulated, so one that's booked
  months ahead makes a state's run long.

## What's proved
These are proved for any plan, however messages are lost, repeated or reordered:
- An engine is only promised while it's idle in a station. It then sets off on that job, and no
  center can promise it again until it has parked and its report has come in.
- A center only counts an engine that really stands in one of its stations, and only once the
  report of that arrival has come in. No two centers count the same engine.
- No loan takes an engine that's needed by a required district, or by one that ranks as high as the
  move. No ordinary return takes one from a required or ranked district. That includes a crew's
  return for a service. Going to a fire may, and so may a service itself, or a return that ends a
  deadlock.
- No engine is sent again to a fire that has turned it back.
- A relief is asked for at the rank of the request that it serves. That a chain's first request has
  the rank of its gap is only tested.
- No center counts or promises an engine while it's being serviced.
- A service only begins with the engine at home, and never before it's due. It lasts as long as was
  booked. An engine takes its bookings in the order that they're due, and none twice. The order on a
  tie, that the bookings reach the centers, and that every service gets its turn, are only tested.
- A center gives no other order while an engine that it counts at home is due for a service.
- A center serves no fire or gap while it could spare a borrowed crew that it has found to be due
  for a service. Finding which borrowed crews are due is only tested.
- A borrowed crew is only lent on if it can't be spared.
- No loan keeps a borrowed crew that could have been spared, and whose own return would add to the
  gap that the loan is for. That holds for one loan at a time. Returns that would free a held engine
  or work along a chain, and loans that keep a crew between them, are only tested.
- When a center has no more orders to give, it has kept no borrowed crew that it could spare.
- No crew gives cover more than `longest-move` from its home. What's proved is that every move for
  cover passes a check of its distance. That the check is right, and the driving times behind it,
  are only tested.
- A crew is only forced home when it's deadlocked. What's proved is that it can't be spared, and
  that by its center's records there was a minute at which it was one of a group of borrowed crews
  that waited only for each other. That the records are right, that the deadlock hasn't ended since,
  and that every deadlock is noticed, are only tested.
- A district is recorded as uncovered in exactly those minutes that end with its center counting too
  few engines. Its periods take in just those minutes, and its total is their number.
- A request for a gap allows at most `longest-chain` moves, each relief allows one fewer, and none
  allows fewer than one. That no more engines really shift for one gap is only tested, and the known
  limits give a case in which the rows show more.

The proofs rely on each report of an arrival having been true when it was sent, which is checked on
every delivery. They don't cover reading the plan, or printing the report and adding up its
districts. Nor do they show that the centers get anything done, or that a run can't crash.

## What's only tested
**It isn't proved that every crew gets home, that every service is done, that nobody drives to and
fro, or that gaps are filled.** Those and the other rules are tested in these ways:
- **Runs of random plans,** with and without ranks and services, over bad links are audited by
  separate code. It replays the moves, and checks their driving times, each crew's distance from
  home, each chain's length, that each loan meets a gap or frees an engine, which engines each fire
  keeps, that none goes to one fire twice, that no fire passes over a nearer engine of its own
  center's, which messages an outage cuts, that a crew that's forced home was deadlocked, that every
  service is done once and in the first minute that it can be, and that every crew gets home. With
  one center, it checks that older fires are served first. It recounts each uncovered minute, and
  compares the printed report with what it found, row by row. It checks that no loan keeps a crew
  whose return would do its job: within the lender's own stations over any links, and through every
  center's over perfect ones.
- **Other random plans** check that the centers get things done. While fires burn on, nobody drives
  to and fro, and no gap is left that a chain could fill, within the known limits. While no
  message is lost, no fire gets too many engines. Over perfect links, deadlocked crews leave in
  the next minute, and the same fires get the same moves whenever they begin. Nothing is borrowed
  for short services.
- **Small changes to plans that once failed to settle** check that every crew gets home, that
  nobody moves while nothing changes, and that no gap is left that a chain could fill.
- **Cities and states** are run through the built program. A center reuses its last offers while
  nothing changes, and random plans check that this changes no move.
- **Worked examples** cover reading the plan, which engine a center chooses, who gets one that
  several want, who gives way to a higher rank, when a request stands or lapses, when a crew is
  called home, when a return replaces a loan, when a district waits after a forced return, and when
  a run ends.

## Finding your way in the code
The code is in src/. `stet prove` checks its claims, and `stet test --scripts` runs its tests.

| To follow | Read |
|-|-|
| a run, minute by minute | simulation.stet, which drives the centers and crews of region.stet over network.stet |
| one order | center.stet, which gives it if roster.stet allows |
| what a center asks for and agrees to | agenda.stet, with gap_search.stet for a gap, and departure.stet for an engine that's wanted |
| how a chain is chosen | search.stet and chains.stet, with setbacks.stet for pauses, and offer_cache.stet for reusing offers |
| a return in place of a loan | returns.stet and forecast.stet |
| a deadlock | deadlock.stet |
| which service is due | bookings.stet |
| which count of a district's engines to ask | the top of situation.stet |

Tests run a plan through runs.tests, which applies the audits. Worked examples are in the .tests
file of their subject, and the owner's are in whole_reports/. random_runs.tests draws random plans,
and found_plans/ has those that were worth keeping.
