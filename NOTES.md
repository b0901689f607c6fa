# Notes
README.md explains the words that are used here, and gives the main rules.

## Rules that must always hold
1. An engine is promised to only one station or incident at a time.
2. No move for cover takes an engine that's needed by a required district, or by one that ranks as
   high as the move, wherever its relief stands.
3. An engine counts at its new station only after its arrival is confirmed, and never in two places.
4. Once the fires are out and messages get through, every crew gets home.
5. The minutes that a district is reported as uncovered are exactly those in which it lacked
   engines.
6. A crew is only forced home when it's deadlocked, and doesn't wait for fires that have nothing to
   do with it. No other return leaves a required or ranked district uncovered.
7. No required or ranked district stays uncovered while a chain of up to four moves could fill it,
   once nothing else is changing and messages get through, apart from the shortfalls that README.md
   lists. A return may take the place of a move.
8. No crew gives cover more than `longest-move` from its home.
9. Nobody drives to and fro, apart from the shortfalls that README.md lists.
10. No engine counts as cover, or is promised to anything, while it's being serviced.
11. Once the fires are out and messages get through, every service is done: once, in full, at the
    engine's home, and never before it's due.
12. No engine is lent if that would keep a spare crew whose return would do the loan's job, as far
    as its center has heard.

## Other rules
### Fires
- A fire can draw any standing engine from any distance, even one that's borrowed, held or the last
  in its district. No engine is diverted on the road, for a fire or for anything else.
- A fire ends at its stated minute, however many engines came. An engine that finds it out or fully
  attended turns back, as can happen when a promise is lost and a second engine is asked for. That
  bars it from this fire alone, wherever it later stands, and bars no other engine.
- From a fire, a crew drives back to the station that it left, even if it was only borrowed there.

### Who gets an engine
- A center serves its own fires before other centers', and within a rank its own gaps, in the plan's
  order, before theirs. It may then lend an engine that's no use to its gaps, though it's still
  short. A move between two of its own stations keeps the rules of any loan.
- A request stands while its engine can still be had, even if a nearer one turns up. Only a fire or
  a higher gap may ask for an engine that a gap has asked for or is holding, and that gap then asks
  for another. A chain that has begun goes on, though a higher gap's engine would fill its gap too.
  Either way, the gap may get both.
- A tie between engines takes no account of the lower districts that they'd leave. A crew is only
  lent on if it's a better choice than every engine that's at home. It's given no relief, so it's
  always the first of its chain to move.
- A center doesn't borrow for a gap that an engine on its way will fill within `longest-move`
  minutes, or that a crew is being lent on to fill, however long its drive. It doesn't look ahead to
  a service, so it counts on an engine that will go straight in, and borrows nothing for a row of
  short services, however long the row.
- A center can send an engine out again in the minute that it confirms it. But a borrowed crew that
  can then be spared goes home before that engine is lent.

### Reliefs
- An engine needs a relief if a district that ranks as high as the move would rely on it, once the
  engines that its center has agreed to send have gone, apart from those held for lower gaps. It
  doesn't leave before that relief has been promised. If it only needs one because of an engine
  that's still held for a higher gap, it isn't lent until that one has gone.
- One relief serves every such district whenever that relief can be had. Otherwise it may add to
  just some, if a link behind it makes up for the held engine in the rest.
- A held engine can count on another that's on its way, in the districts that its relief doesn't
  serve, unless that one's arrival would leave a borrowed crew spare. The relief is then asked for
  late enough not to come first, unless it will fill a gap meanwhile.
- A spare crew is never kept waiting so that a chain can be finished. So a relief must add to a
  district that relies on its engine when the chain begins, and a gap stays open if only a relief
  for a spare engine would fill it.
- Where two chains need the same district to do without an engine, the higher one goes ahead, and
  within a rank the older one.
- A gap pauses once one engine has twice been sent as a relief for it, and has gone home twice, with
  the gap still open. It drops its chains until 30 to 60 minutes after that engine is home. Its
  second pause is twice as long, its third three times, and so on, until it's covered.

### Returns in place of loans
- Whether a return replaces a loan is decided as the engine would leave. So a chain may bring a
  relief "to free" an engine that then stays, while a crew beside it goes home. An engine that can
  leave before the crew is spare, as from a lower district, is lent without waiting for it.
- A loan keeps a crew if one of their districts can't do without both, once the other spare crews
  and the minute's other loans have gone. A loan that keeps no crew is made, even if a return will
  do its job anyway. That engine may come too late to be of use, and is then sent straight home.
- A return does a relief's job if it would fill the gap at the head of the chain, or free any engine
  that the chain is holding. Engines that are on the road and due soon count as having come. Of
  several crews that would do, the one that takes the fewest returns goes, and then the quickest.
- A chain of returns keeps the rank of the loan that it replaced, while that gap is open. Each of
  its crews in turn goes ahead of other spare crews, and of any loan that ranks no higher. The
  center that began the chain chooses them all, and the others take its word.
- A gap's request that a return will replace gives way to an engine that would come before that
  return, if that engine needs no relief and would keep no spare crew.

### Deadlocks
- A center forces a crew home once the bulletins show a minute at which it was deadlocked, which
  takes at least a minute, if nothing in its own stations has ended that since. So a fire or a
  service in another center of the deadlock can go unheard for as long as a bulletin takes. Each of
  those centers must be in touch, unless one that sees them all has begun to end the deadlock, and
  passes on what it sees.
- A crew stays if another's forced return has just left it covering for an engine that's out. One
  that its center is forcing home isn't out. Crews also stay while a district needs one or another
  of them in place of an engine that's out, and so does any crew that waits for them, in any center.
- A district that a forced return leaves short stops waiting for its own engines, and borrows, if
  one of them is at a fire or in for a service, or is covering for one that is, directly or along a
  chain, or was last sent to a center that's out of touch.
- A district with a borrowed crew lends no engine on the strength of one that's being forced home to
  it. The borrowed crew goes home instead.

### Services
- In each minute, a center first begins the services that are due, the longest due first and on a
  tie in the plan's order. It then sends home the crews that are due and can still be spared, even
  if a fire is waiting for them. That takes no message between centers, and their rows read as
  ordinary returns.
- A crew that's due but can't be spared is used like any other borrowed crew, so it answers fires,
  and may be lent on or forced home. No other is borrowed to free it.
- For the week that a run is given to settle, a service that hasn't begun is taken to end as early
  as it could have.

### Messages
- A center is out of touch once no newer bulletin has come from it for more than 10 minutes, which a
  long `--delay` can cause with nothing lost. Its offers and requests lapse, but its promises stand.
- An outage loses the bulletins that are sent during it, and those sent earlier still arrive. Crews'
  radio messages suffer the same loss and delay as the links, but not their outages. An order to a
  crew in its station is never lost.
- The centers' clocks agree, and they don't crash. At minute 0, each knows where every engine is,
  and how soon it could be had.
