# Reviews

## 2027-01-09, of e5a76c9 (services)
Three bugs, all of which break rule 9 in NOTES.md, that nobody drives to and fro. Every run below is
with `--loss 0 --repeats 0 --delay 1`, unless it says otherwise.

**Tried.** 930,000 random plans went through the built program, with and without ranks and services,
over good and very bad links, and with long outages. A separate script checked each report's drives,
services, uncovered minutes, unfilled gaps and fires, and that the run settles. By hand: malformed
lines, numbers at their limits, CR LF, odd names, a plan given twice, a report as input, a full
disk, and a state with a huge `longest-chain`, a long delay or every message lost. Only what follows
was wrong.

### Bug 1. With ranks, crews can swap stations for ever after the last fire is out
    type pumper
    center Valley
    station A in Valley
    station B in Valley
    station C in Valley
    station D in Valley
    road A to B takes 10
    road B to C takes 40
    road C to D takes 10
    engine A1 pumper at A
    engine B1 pumper at B
    engine C1 pumper at C
    engine C2 pumper at C
    engine D1 pumper at D
    engine D2 pumper at D
    district Aton wants 1 pumper at A rank 1
    district Bton needs 1 pumper at B
    district Cton wants 2 pumper at C rank 1
    district Dton needs 2 pumper at D
    district Wide needs 4 pumper at B,C,D
    fire F needs 1 pumper at 5 past D from 10 to 70

**Right answer.** The fire is out at 70 and no message is lost, so every crew gets home (rule 4),
and the run exits with 0. With `needs` in place of the two ranks, it ends at minute 76, and Dton is
uncovered for 66 minutes.

**What it did.** The crews of C and D swap all week, with 438 returns "to end a deadlock". A1 and B1
stay in each other's stations. Dton, which is required, is uncovered for 4,840 minutes. The run is
stopped at minute 10150, and exits with 1. With the default options it exits with 1 too, for each of
seeds 1 to 20. Add `service A1 at 100 takes 60`, and that service is never done, against rule 11.

Of about 180,000 small plans with ranks and wide districts that have little to spare, 78 never got
every crew home. Four more drove to and fro while a long fire burned. None without ranks did either.

### Bug 2. During an outage, one engine is sent again and again to a fire that has turned it back
    type pumper
    center Valley
    center Hills
    station A in Valley
    station Camp in Valley
    station B in Hills
    road A to Camp takes 20
    road B to Camp takes 10
    engine A1 pumper at A
    engine B1 pumper at B
    engine B2 pumper at B
    district Aton needs 1 pumper at A
    fire F needs 2 pumper at 5 past Camp from 10 to 600
    outage Valley Hills from 11 to 600

**Right answer.** The promises of B1 and B2 are lost, so A1 may be sent and turned back once, as
NOTES.md allows. It's confirmed home at 73 and should stay there, which leaves Aton uncovered for 51
minutes.

**What it did.** A1 sets off for F again in the minute that it's confirmed home, and makes 12 trips
that end in "return, not needed". Aton is uncovered for 612 minutes, from 22 to 634. With the
default options it makes 12 trips too, for each of seeds 1 to 20.

### Bug 3. While one link of three is down, a crew is borrowed and forced home over and over
    type pumper
    center West
    center Mid
    center East
    station A in West
    station B in Mid
    station C in East
    road A to B takes 10
    road B to C takes 10
    engine A1 pumper at A
    engine A2 pumper at A
    engine B1 pumper at B
    engine B2 pumper at B
    engine C1 pumper at C
    district Aton needs 2 pumper at A
    district Bton wants 2 pumper at B rank 1
    district Cton wants 1 pumper at C rank 1
    fire F needs 1 pumper at 5 past A from 10 to 60
    outage West Mid from 20 to 900

**Right answer.** The fire is out at 60. NOTES.md lets a deadlock last while its centers are out of
touch, but rule 9 has no exception for an outage. So the crews should either get home, or stand
still until 900. Without the outage, the run ends at minute 89.

**What it did.** From minute 99 until the link is back, A1 and A2 take turns to drive to C, and each
is forced home a minute after it's confirmed there. The run has 22 forced returns, and Cton is
uncovered for 809 minutes. With the default options, that happened for one of seeds 1 to 20.

### For the owner to decide
README.md or NOTES.md names each of these, but each could hurt a planner. The first three add their
lines to this plan:

    type pumper
    center Valley
    station A in Valley
    station B in Valley
    road A to B takes 10
    engine A1 pumper at A
    engine B1 pumper at B
    district Aton needs 1 pumper at A

1. **A crew on loan isn't called home for its service, though the ticket says that it is.** Add
   `engine B2 pumper at B`, `fire F needs 1 pumper at 5 past A from 10 to 4000` and
   `service B1 at 100 takes 60`. B1 covers Aton, and its service begins at 4017, 65 hours late. B2
   stands idle ten minutes away all that time, so a swap would keep both the ticket and rule 6. This
   is the open question in NOTES.md.
2. **Nothing is borrowed for a row of short services.** Add `service A1 at 100 takes 30` eight
   times. Aton is uncovered for 248 minutes, from 100 to 348, while B1 stands idle.
3. **A center counts on an engine that will go straight into the workshop.** Add
   `fire F needs 1 pumper at 25 past A from 10 to 20`, `service A1 at 15 takes 600` and
   `service B1 at 0 takes 36`. B1 is free from 37, but isn't sent until A1 goes in at 61. Aton is
   covered at 72, and could have been at 48.
4. **One service that's booked months ahead turns seconds into minutes.** The plain state of
   test/state_plan.sh, with the default options, took 7 s on a busy machine. With
   `service e3-3 at 43200 takes 60`, a month ahead, it took 57 s. Six months ahead, at 259200, it
   took 315 s, though nothing moves between the fourth day and that service.

README.md also says that a chain of five or more may be begun again and again. 125,000 random plans
that allow such chains didn't show it.
