// Chooses the engine to ask for, for a gap.
import ./agenda { Agenda }
import ./chains { Ahead, Demand }
import ./messages { Purpose, Request }
import ./plan { District, Rank }
import ./returns
import ./search { Choice, Search, sure_moves }
import ./situation { Situation }

// This is the engine that would be there soonest, or that of the request that we're `renewing`. But
// if a return will take the place of that engine, any other that would come sooner is chosen.
pub fn choose(
  situation: Situation,
  agenda: Agenda,
  gap: District,
  rank: Rank,
  most_moves: Int,
  renewing: Request? = none,
) -> Choice? {
  claim if result is not none { most_moves >= 1 }

  search = Search {
    situation,
    agenda,
    districts: [gap.index],
    held: none,
    rank,
    ahead: Ahead { demands: [Demand { district: gap.index, gain: 1, has_borrowed: false }] },
    most_moves,
    depth: sure_moves - 1,
  }

  choice = try if renewing is some(request) { search.renew(request) } else { search.best() }
  sooner_than_return(search, choice, Purpose { gap: gap.index, rank }) else choice
}

// The other engine mustn't need a relief or keep a crew, or the two could take turns for ever.
fn sooner_than_return(search: Search, choice: Choice, purpose: Purpose) -> Choice? {
  if not choice.reliefs.is_empty() { return none }
  by_return = Choice {
    ..choice,
    minutes: try returns.foresee(search.situation, choice.stay, purpose),
  }

  var direct = Search { ..search, most_moves: 1, ruled_out: [choice.stay] }
  loop {
    other = try direct.better_than(by_return)
    if returns.kept_after_arrivals(search.situation, other.stay).is_empty() { return other }
    direct.ruled_out.push(other.stay)
  }
}
