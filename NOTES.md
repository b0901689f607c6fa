# Notes

## Open questions about the spec
- Should a loan that keeps no crew be made, if a spare crew's return will do its job anyway? That
  can happen when two engines come back together, or while a chain of returns is under way. It's
  made, since the rule only bars a loan that keeps the crew, and lets a district borrow any other
  engine meanwhile. But that engine can come too late to be of use, and is then sent straight home.

## Rules that must always hold
1. An engine is promised to only one station or incident at a time.
2. No move for cover takes an engine that's needed by a required district, or by one that ranks as
   high as the move, wherever its relief stands.
3. An engine counts at its new station only after its arrival is confirmed, and never in two places.
4. Once the fires are out and messages get through, every crew gets home.
5. The minutes that a district is reported as uncovered are exactly those in which it lacked
   engines.
6. A crew is only forced home when it's deadlocked, and doesn't wait for fires that have nothing to
   do with it. No other return leaves a required or ranked district uncovered.
7. No required or ranked district stays uncovered while a chain of up to four moves could fill it,
   once nothing else is changing and messages get through. A return may take the place of a move.
8. No crew gives cover more than `longest-move` from its home.
9. Nobody drives to and fro, apart from the limit that README.md gives for chains of five or more.
10. No engine counts as cover, or is promised to anything, while it's being serviced.
11. Once the fires are out and messages get through, every service is done: once, in full, at the
    engine's home, and never before it's due.
12. No engine is lent if that would keep a spare crew whose return would do the loan's job, as far
    as its center has heard.

## Other rules
- A chain runs one link at a time, from its far end. It keeps crews near home, but it's no quicker
  than one long drive.
- A center that's short may lend an engine that's no use to its gap, after seeing to its own gaps.
- A fire may take a district's last engine.
- A district's stations all belong to one center. A station may serve several districts, and an
  engine there counts for them all.
- A plan is refused if a required or ranked district is uncovered with every engine at home.
- A move between two of one center's stations keeps the same rules as a loan to another center.
- Fires get engines before gaps do. A center serves its own fires before others'. It then serves
  gaps by rank, and within a rank its own in the plan's order, before other centers'.
- A new request for cover only takes an engine that's held for a chain if it outranks that chain.
- A chain that has begun goes on, though an engine that's asked for a higher gap would fill its gap
  too. It may get both.
- A request stands while its engine can still be had, even if a nearer one turns up or another of
  the center's fires or gaps wants it. Only a fire or a higher gap may ask for an engine that a gap
  has asked for. The gap then asks for another, and may get both.
- A fire can draw any standing engine from any distance, even one that's borrowed or is held for a
  chain, unless it's leaving for a service. An engine on the road is never diverted.
- After a fire, a crew drives back to the station that it left, even if it was only borrowed there.
- A fire ends at its stated minute, however many engines came. One that finds it out or fully
  attended turns back, as can happen when a promise is lost and a second engine is asked for.
- No engine is sent again to a fire that has turned it back. Its crew says so, wherever it stands.
  It's still used for cover and for other fires, and another engine may still be sent to that one.
- A tie between engines takes no account of the lower districts that they'd leave. A crew is only
  lent on if it's a better choice than every engine that's at home.
- A borrowed crew isn't given a relief so that it can be lent on, so it's always the first of its
  chain to move.
- A lower district doesn't borrow while its engine is held for a higher gap, but from the minute
  that the engine leaves.
- An engine needs a relief if a district that ranks as high as the move would rely on it, once the
  engines that its center has already agreed to send have gone. Those that are held for lower gaps
  count as staying. It doesn't leave before that relief has been promised.
- Nor is it lent at all, if it only needs a relief because of another engine that's still held for a
  higher gap. It waits until that one has gone.
- One relief serves every such district whenever that relief can be had. Otherwise it may add to
  just some, if a link behind it makes up for the held engine in the rest. A district with a
  borrowed crew isn't left to a link behind, since that crew could be sent home too soon.
- An engine that needs a relief can count on another that's on its way, in the districts that the
  relief doesn't serve, unless that one's arrival would leave a borrowed crew spare. The relief is
  then asked for late enough not to come first, unless it will fill a gap meanwhile.
- A spare crew is never kept waiting so that a chain can be finished. So a relief must add to a
  district that relies on its engine when the chain begins, and a gap stays open if only a relief
  for a spare engine would fill it.
- Where two chains need the same district to do without an engine, the higher one goes ahead, and
  within a rank the older one.
- A gap pauses once one engine has twice been sent as a relief for it, and has gone home twice, with
  the gap still open. It drops its chains, and until 30 to 60 minutes after that engine is home, it
  only takes an engine that needs no relief. Its second pause is twice as long, its third three
  times, and so on, until it's covered. That lets a rival chain finish.
- A center can send an engine out again in the minute that it confirms it. But a borrowed crew that
  can then be spared goes home before that engine is lent.
- Whether a return replaces a loan is decided as the engine would leave. So a chain may bring a
  relief "to free" an engine that then stays, while a crew beside it goes home. An engine that can
  leave before the crew is spare, as from a lower district, is lent without waiting for it.
- A loan keeps a crew if one of their districts can't do without both, once the other spare crews
  and the minute's other loans have gone. Of several crews that would do, the one that takes the
  fewest returns goes, and then the quickest. It goes ahead of any other that could have been spared
  in its place. Where wide districts could free the same crews in many orders, not every order is
  tried.
- A return does a relief's job if it would fill the gap at the head of the chain, or free any engine
  that the chain is holding. Engines that are on the road and due soon count as having come.
- A chain of returns that has replaced a loan keeps that loan's rank while its gap is open. As each
  crew gets home, the next goes ahead of other spare crews, and of any loan that ranks no higher.
  The center that began the chain chooses them all, and the others take its word.
- A gap's request that a return will replace, unlike others, gives way to an engine that would come
  before that return, if that engine needs no relief and would keep no spare crew.
- A deadlock is seen a minute after it forms, at the soonest. The report marks the forced returns,
  and counts the gaps that they leave. A crew stays if another's forced return has just left it
  covering for an engine that's out. One that its center is forcing home isn't out.
- Deadlocked crews also stay while a district needs one or another of them, in place of
  an engine that's out. If only some went home, they'd be borrowed again at once. So does any crew
  that waits for them, in whichever center.
- A center forces a crew home once the bulletins show a minute at which it was deadlocked, if
  nothing in its own stations has ended that since. So a fire or a service in another center of the
  deadlock can go unheard for as long as a bulletin takes. Each of those centers must be in touch,
  unless one that sees them all has begun to end the deadlock. It then passes on what it sees.
- A district that a forced return leaves short doesn't borrow, but waits for its own engines. It
  stops waiting if one of them is at a fire or in for a service, or is covering for one that is,
  directly or along a chain, or was last sent to a center that's out of touch.
- A district with a borrowed crew lends no engine on the strength of one that's being forced home to
  it. The borrowed crew goes home instead.
- A center doesn't borrow for a gap that an engine already on its way will fill within
  `longest-move` minutes, or that a crew is being lent on to fill, however long its drive.
- In each minute, a center first begins the services that are due, the longest due first and on a
  tie in the plan's order. It then sends home the crews that are due and can still be spared, even
  if a fire is waiting for them. Their rows read as ordinary returns.
- A crew that's due stays on loan until it can be spared or is deadlocked, and no other is borrowed
  to free it. So its service can be as late as the fire is long.
- A crew that's due but can't be spared is used like any other borrowed crew. It answers fires,
  since that's what it's kept for, and it may be lent on.
- A crew knows when its own services are due, so calling it home takes no message between centers.
- A center doesn't look ahead to a service. It counts on an engine that's on its way, though that
  will go straight in, and it borrows nothing for a row of short services, however long the row.
- The week that a run is given to settle counts from the end of the last service too. One that
  hasn't begun is taken to end as early as it could have.
- A center is out of touch once no newer bulletin has come from it for more than 10 minutes, which a
  long `--delay` can cause with nothing lost. Its offers and requests lapse, but its promises stand.
- An outage loses the bulletins that are sent during it. Those sent earlier still arrive.
- Crews' radio messages suffer the same loss and delay as the links, but not their outages. An order
  to a crew in its station is never lost.
- The centers' clocks agree, and they don't crash. At minute 0, each knows where every engine is,
  and how soon it could be had.
- A period such as `10-56` includes its first minute and not its last. A district is uncovered for a
  minute if its center counts too few engines at the end of that minute.
