# Notes

## Open questions about the spec
- **May the engines of a chain all set off at once?** That would leave each middle station empty
  until its relief came, and the spec forbids such a loan. So a chain starts at its far end, and
  each engine waits for its relief's confirmed arrival. A chain keeps crews near home, but it's no
  quicker than one long drive.
- **May a center lend while one of its required districts is already uncovered?** It may, but only
  an engine that doesn't count for that district, and its own gaps get the first pick.
- **May a fire take a district's last engine?** Yes. The spec only limits loans "for cover".

## Rules that must always hold
1. An engine is promised to only one station or incident at a time.
2. A center never lends an engine for cover if that would leave one of its required districts
   uncovered.
3. An engine counts at its new station only after its arrival is confirmed, and never in two places.
4. Once the fires are out and messages get through, every crew gets home.
5. The minutes that a district is reported as uncovered are exactly those in which it lacked engines.
