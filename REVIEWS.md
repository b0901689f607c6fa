# Reviews
Bugs 1 to 7 below have since been fixed. Their plans are in src/settling.tests,
src/whole_reports.tests and test/city.sh.

## 2027-01-09, second review, of baa155d
Four more bugs, numbered on from the three below, which are still open. None needs an outage or a
lost message, and only the last has a rank. So README.md's warning, of "plans with ranks or
outages", is too narrow. Runs are with `--loss 0 --repeats 0 --delay 1`, unless they say otherwise.

**Tried.** I looked where the first review didn't: at cities whose stations are close together, at
many centers and many fires, and at rare states that random plans seldom reach. 70,000 random plans
of up to 36 stations were checked for crews that don't settle, deadlocks that stay, and gaps that a
chain could fill. Over 200,000 more were bred by small changes, towards long chains and deadlocks.
In another 16,000, every forced return was of a deadlocked crew, and the moves didn't change with a
distant region, an unranked district, repeated messages, a later start, or a service not yet due. A
state with 225 centers took 19 s, and one with 6,000 fires took 5 s. No run panicked.

### Bug 4. Without ranks or outages, crews can stay away for ever after the last fire is out
    type pumper
    center Valley
    center Hills
    longest-move 10
    station A in Valley
    station B in Valley
    station C in Valley
    station D in Valley
    station R in Valley
    station H in Hills
    station K in Hills
    station M in Valley
    station N in Hills
    road A to B takes 10
    road R to A takes 10
    road H to D takes 10
    road K to H takes 10
    road M to N takes 4
    engine A1 pumper at A
    engine A2 pumper at A
    engine C1 pumper at C
    engine C2 pumper at C
    engine D1 pumper at D
    engine R1 pumper at R
    engine H1 pumper at H
    engine K1 pumper at K
    engine M1 pumper at M
    engine M2 pumper at M
    engine N1 pumper at N
    engine K2 pumper at K
    engine K3 pumper at K
    district AB needs 2 pumper at A,B
    district BC needs 2 pumper at B,C
    district AD needs 2 pumper at A,D
    district Hton needs 1 pumper at H
    district BRM needs 3 pumper at B,R,M
    district HKN needs 4 pumper at H,K,N
    fire F1 needs 1 pumper at 5 past D from 100 to 300
    fire F2 needs 1 pumper at 5 past C from 110 to 500
    fire F3 needs 1 pumper at 5 past C from 200 to 400

**Right answer.** The last fire is out at 500, so every crew gets home (rule 4), nobody drives to
and fro (rule 9), and the run exits with 0. With every station in Valley, it ends at minute 517, and
Hton is uncovered for 11 minutes.

**What it did.** From minute 407, K1 and K2 take turns to cover H, and each is forced home a minute
after it's confirmed there, 443 times in all. A1, A2 and H1 never get home. Hton is uncovered for
9,732 minutes. The run is stopped at minute 10580, and exits with 1. Add
`service A1 at 600 takes 60`, and that service is never done (rule 11). With the default options,
seeds 1 to 20 all end, but as late as minute 2499, and after 8 to 88 forced returns.

### Bug 5. Reliefs are sent over and over for an engine that never leaves
    type pumper
    type brush
    type tanker
    center Valley
    station A in Valley
    station B in Valley
    station C in Valley
    station D in Valley
    road A to B takes 10
    road C to B takes 20
    road D to B takes 20
    engine A1 pumper at A
    engine B1 pumper at B
    engine B2 brush at B
    engine B3 tanker at B
    engine C1 brush at C
    engine C2 brush at C
    engine D1 tanker at D
    engine D2 tanker at D
    district Aton needs 1 pumper at A
    district Grass needs 2 pumper,brush at B
    district Water needs 2 pumper,tanker at B
    fire F needs 1 pumper at 5 past A from 10 to 2000
    service B2 at 100 takes 60

**Right answer.** B1 needs two reliefs, a brush and a tanker, and an engine gets one at most. So
once B2 is back at 161, the borrowed crews should go home and stay there (rule 9), as they stay
without the service. Filling Aton would do too. README.md only excuses chains of five or more, and
this plan allows three.

**What it did.** The brushes and tankers make 169 trips "to free B1", until F is out. Each is sent
home in the minute that it's confirmed. B1 never moves, so Aton is still uncovered for 1,996
minutes. With the default options there are 87 to 166 such trips, for each of seeds 1 to 20.
`fire G needs 1 brush at 10 past B from 100 to 160` in place of the service gives 168.

### Bug 6. A city of 64 stations with one fire takes seven minutes
This prints the plan, which has 96 engines. Each block of four stations needs 3 pumpers and a
ladder.

    awk 'BEGIN {
      print "type pumper\ntype ladder\ncenter City\nlongest-chain 4"
      for (i = 0; i < 64; i++) {
        print "station s" i " in City\nengine p" i " pumper at s" i
        if (i % 3 == 0) print "engine l" i " ladder at s" i
        if (i % 7 == 0) print "engine x" i " pumper at s" i
        print "district d" i " needs 1 pumper,ladder at s" i
        if (i % 8) print "road s" i " to s" i - 1 " takes 4"
        if (i >= 8) print "road s" i " to s" i - 8 " takes 4"
        block = "s" i ",s" i - 1 ",s" i - 8 ",s" i - 9
        if (i >= 8 && i % 8) print "district w" i " needs 3 pumper at " block
        if (i >= 8 && i % 8) print "district v" i " needs 1 ladder at " block
      }
      print "fire F needs 9 pumper,ladder at 5 past s0 from 10 to 4330"
    }'

**Right answer.** Seconds. README.md gives about that for three days of a state with 1,200 engines
and overlapping districts, and only warns of a minute for a state whose `longest-move` is 45 or
more. Here it's the default, 30. The "wide" state of test/state_plan.sh, which also has
`longest-chain 4`, took 9 s on the same machine.

**What it did.** With the default options it took 421 s, though every gap is filled by minute 56,
and nothing moves from 62 until the fire is out. With `longest-chain 3`, it prints the very same
report in 10 s. If the fire needs 4 engines in place of 9, it takes 1.4 s. Four of sixteen random
cities of 81 stations, with `longest-chain 4` and no ranks, took 65 to 215 s for just ten hours.

### Bug 7. A short service sets one relief driving to and fro for as long as the fire burns
This looks like bug 5, but one crew does all of the driving. It's rarer, and may have another cause.

    type pumper
    type brush
    type tanker
    center West
    center East
    longest-move 20
    longest-chain 4
    station A in West
    station N in West
    station P in West
    station Q in West
    station R in East
    station S in East
    station T in East
    station U in East
    road N to A takes 8
    road A to T takes 12
    road T to S takes 7
    road U to T takes 4
    road R to P takes 6
    road Q to R takes 6
    engine N1 brush at N
    engine A1 pumper at A
    engine A2 pumper at A
    engine R1 pumper at R
    engine P1 brush at P
    engine S1 pumper at S
    engine U1 pumper at U
    engine T1 brush at T
    engine Q1 brush at Q
    engine U2 tanker at U
    engine S2 pumper at S
    district RU wants 2 pumper at U,R rank 3
    district SU needs 3 pumper,brush,tanker at S,U
    district NQ needs 2 brush at N,Q
    district NPQ needs 2 brush at Q,P,N
    district ST needs 3 pumper,brush at S,T
    district Aton needs 2 pumper at A
    fire F needs 2 pumper at 5 past A from 208 to 2000
    service T1 at 214 takes 10

**Right answer.** Nothing changes between minutes 225 and 2000, so the crews should come to rest
(rule 9). Without the service, the whole run has 14 moves.

**What it did.** P1 drives to Q "to free N1" every 30 minutes, 60 times in all, and is sent straight
home each time. N1 never moves. With the default options, none of seeds 1 to 20 did this.

### For the owner to decide
**One borrowed crew can keep a nearby district empty for a whole fire.** NOTES.md says that a
district with a borrowed crew "isn't left to a link behind". Every unfilled gap that I found came
under that exception to rule 7.

    type pumper
    type brush
    center Valley
    longest-move 10
    station A in Valley
    station B in Valley
    station C in Valley
    station D in Valley
    station W in Valley
    station X in Valley
    road A to B takes 10
    road B to C takes 10
    road C to D takes 10
    road W to X takes 5
    engine A1 pumper at A
    engine B1 pumper at B
    engine C1 brush at C
    engine D1 pumper at D
    engine W1 pumper at W
    engine X1 pumper at X
    district Aton needs 1 pumper at A
    district Bton needs 1 pumper,brush at B
    district Cton needs 1 pumper,brush at C
    district Wide needs 2 pumper at B,C,W
    fire G needs 1 pumper at 5 past W from 10 to 2000
    fire F needs 1 pumper at 5 past A from 100 to 2000

X1 covers Wide from minute 16, and Aton is then uncovered for 1,906 minutes while D1 stands idle. If
G begins at 200 in place of 10, D1, C1 and B1 shift and X1 follows. The same fires then burn with
every district covered, and Aton is uncovered for 33 minutes.

## 2027-01-09, of e5a76c9 (services)
Three bugs, all of which break rule 9 in NOTES.md, that nobody drives to and fro. Every run below is
with `--loss 0 --repeats 0 --delay 1`, unless it says otherwise.

**Tried.** 930,000 random plans went through the built program, with and without ranks and services,
over good and very bad links, and with long outages. A separate script checked each report's drives,
services, uncovered minutes, unfilled gaps and fires, and that the run settles. By hand: malformed
lines, numbers at their limits, CR LF, odd names, a plan given twice, a report as input, a full
disk, and a state with a huge `longest-chain`, a long delay or every message lost. Only what follows
was wrong.

### Bug 1. With ranks, crews can swap stations for ever after the last fire is out
    type pumper
    center Valley
    station A in Valley
    station B in Valley
    station C in Valley
    station D in Valley
    road A to B takes 10
    road B to C takes 40
    road C to D takes 10
    engine A1 pumper at A
    engine B1 pumper at B
    engine C1 pumper at C
    engine C2 pumper at C
    engine D1 pumper at D
    engine D2 pumper at D
    district Aton wants 1 pumper at A rank 1
    district Bton needs 1 pumper at B
    district Cton wants 2 pumper at C rank 1
    district Dton needs 2 pumper at D
    district Wide needs 4 pumper at B,C,D
    fire F needs 1 pumper at 5 past D from 10 to 70

**Right answer.** The fire is out at 70 and no message is lost, so every crew gets home (rule 4),
and the run exits with 0. With `needs` in place of the two ranks, it ends at minute 76, and Dton is
uncovered for 66 minutes.

**What it did.** The crews of C and D swap all week, with 438 returns "to end a deadlock". A1 and B1
stay in each other's stations. Dton, which is required, is uncovered for 4,840 minutes. The run is
stopped at minute 10150, and exits with 1. With the default options it exits with 1 too, for each of
seeds 1 to 20. Add `service A1 at 100 takes 60`, and that service is never done, against rule 11.

Of about 180,000 small plans with ranks and wide districts that have little to spare, 78 never got
every crew home. Four more drove to and fro while a long fire burned. None without ranks did either.

### Bug 2. During an outage, one engine is sent again and again to a fire that has turned it back
    type pumper
    center Valley
    center Hills
    station A in Valley
    station Camp in Valley
    station B in Hills
    road A to Camp takes 20
    road B to Camp takes 10
    engine A1 pumper at A
    engine B1 pumper at B
    engine B2 pumper at B
    district Aton needs 1 pumper at A
    fire F needs 2 pumper at 5 past Camp from 10 to 600
    outage Valley Hills from 11 to 600

**Right answer.** The promises of B1 and B2 are lost, so A1 may be sent and turned back once, as
NOTES.md allows. It's confirmed home at 73 and should stay there, which leaves Aton uncovered for 51
minutes.

**What it did.** A1 sets off for F again in the minute that it's confirmed home, and makes 12 trips
that end in "return, not needed". Aton is uncovered for 612 minutes, from 22 to 634. With the
default options it makes 12 trips too, for each of seeds 1 to 20.

### Bug 3. While one link of three is down, a crew is borrowed and forced home over and over
    type pumper
    center West
    center Mid
    center East
    station A in West
    station B in Mid
    station C in East
    road A to B takes 10
    road B to C takes 10
    engine A1 pumper at A
    engine A2 pumper at A
    engine B1 pumper at B
    engine B2 pumper at B
    engine C1 pumper at C
    district Aton needs 2 pumper at A
    district Bton wants 2 pumper at B rank 1
    district Cton wants 1 pumper at C rank 1
    fire F needs 1 pumper at 5 past A from 10 to 60
    outage West Mid from 20 to 900

**Right answer.** The fire is out at 60. NOTES.md lets a deadlock last while its centers are out of
touch, but rule 9 has no exception for an outage. So the crews should either get home, or stand
still until 900. Without the outage, the run ends at minute 89.

**What it did.** From minute 99 until the link is back, A1 and A2 take turns to drive to C, and each
is forced home a minute after it's confirmed there. The run has 22 forced returns, and Cton is
uncovered for 809 minutes. With the default options, that happened for one of seeds 1 to 20.

### For the owner to decide
README.md or NOTES.md names each of these, but each could hurt a planner. The first three add their
lines to this plan:

    type pumper
    center Valley
    station A in Valley
    station B in Valley
    road A to B takes 10
    engine A1 pumper at A
    engine B1 pumper at B
    district Aton needs 1 pumper at A

1. **A crew on loan isn't called home for its service, though the ticket says that it is.** Add
   `engine B2 pumper at B`, `fire F needs 1 pumper at 5 past A from 10 to 4000` and
   `service B1 at 100 takes 60`. B1 covers Aton, and its service begins at 4017, 65 hours late. B2
   stands idle ten minutes away all that time, so a swap would keep both the ticket and rule 6. This
   is the open question in NOTES.md.
2. **Nothing is borrowed for a row of short services.** Add `service A1 at 100 takes 30` eight
   times. Aton is uncovered for 248 minutes, from 100 to 348, while B1 stands idle.
3. **A center counts on an engine that will go straight into the workshop.** Add
   `fire F needs 1 pumper at 25 past A from 10 to 20`, `service A1 at 15 takes 600` and
   `service B1 at 0 takes 36`. B1 is free from 37, but isn't sent until A1 goes in at 61. Aton is
   covered at 72, and could have been at 48.
4. **One service that's booked months ahead turns seconds into minutes.** The plain state of
   test/state_plan.sh, with the default options, took 7 s on a busy machine. With
   `service e3-3 at 43200 takes 60`, a month ahead, it took 57 s. Six months ahead, at 259200, it
   took 315 s, though nothing moves between the fourth day and that service.

README.md also says that a chain of five or more may be begun again and again. 125,000 random plans
that allow such chains didn't show it.
