// The engines that a center can be sure of: those that are staying, and those that are due soon.
// They're tallied by district, since every offer of every rank asks how many a district has.
import ./plan { District }
import ./roster { Roster, Stay }

pub data Tally { engines: Int = 0, borrowed: Int = 0 }

pub type Outlook { stays: List<Stay> = [], tallies: Map<Size, Tally> = Map() }

pub fn Outlook.new(roster: Roster, stays: [Stay]) -> Outlook {
  var outlook = Outlook.empty()
  outlook.stays.reserve(stays.size)
  outlook.tallies.reserve(roster.districts.size)
  for stay in stays { outlook.add(roster, stay) }
  outlook
}

pub fn Outlook.empty() -> Outlook { Outlook {} }

pub fn Outlook.tally(self, district: District) -> Tally {
  @tallies.get(district.index) else Tally {}
}

pub fn Outlook.add(edit self, roster: Roster, stay: Stay) {
  @stays.push(stay)
  @count(roster, stay, 1)
}

// Does nothing if the engine has been left out already.
pub fn Outlook.leave_out(edit self, roster: Roster, stay: Stay) {
  at = @stays.find(stay) else return
  _ = @stays.swap_remove(at)
  @count(roster, stay, -1)
}

fn Outlook.count(edit self, roster: Roster, stay: Stay, change: Int) {
  for district in roster.districts_at(stay.station) {
    if not district.is_served_by(stay.engine, stay.station) { continue }
    edit tally = @tallies.get_or_insert(district.index, Tally {})
    tally.engines += change
    if not stay.is_at_home() { tally.borrowed += change }
  }
}

// Whether a crew that's borrowed for this district will be spare, and so will be sent home.
pub fn Outlook.will_have_spare_crew(self, roster: Roster, district: District) -> Bool {
  @stays.any(
    stay => not stay.is_at_home()
      and district.is_served_by(stay.engine, stay.station)
      and roster.districts_at(stay.station).all(
        other => not other.is_served_by(stay.engine, stay.station)
          or @tally(other).engines > other.need.count
      )
  )
}
