// Lays out a run's history as tables. Every time is a minute of the run.
import unicode { Align }
import ./messages { Cover }
import ./plan { Engine, Plan, Rank, required_rank }
import ./simulation { History, Move, Place }

type Row = List<Text>

pub fn render(plan: Plan, history: History) -> Text {
  [
    moves(plan, history),
    borrowed_crews(plan, history),
    fires(plan, history),
    districts(plan, history),
    summary(plan, history),
  ].join("\n")
}

// A heading that begins with > is aligned right.
fn section(title: Str, headings: [Str], rows: [Row]) -> Text {
  if rows.is_empty() { return "{title}: none\n" }
  alignments = headings.map(heading => if heading.starts_with(">") { Align.right } else { :left })
  top: Row = headings.map(heading => copy heading.trim_prefix(">"))
  "{title}\n{unicode.format_table([top] + rows, alignments)}"
}

fn minute(time: Int?) -> Text {
  if time is some(known) { "{known}" } else { "-" }
}

fn place_name(plan: Plan, place: Place) -> Text {
  match place {
    :station(station) => plan.names.stations[station.index]
    :fire(fire) => "{plan.names.fires[fire]} fire"
  }
}

fn cover_purpose(plan: Plan, cover: Cover) -> Text {
  district = plan.names.districts[cover.district]
  relieved = cover.relieves else return "cover {district}"
  "cover {district}, to free {plan.names.engines[relieved.index]}"
}

fn purpose(plan: Plan, move: Move) -> Text {
  match move.reason {
    :ordered(promise) => match promise.job {
      :fire(_) => "fight the fire"
      :cover(cover) => cover_purpose(plan, cover)
      :go_home => "return"
      :forced_return => "return, to end a deadlock"
      :service(_) => "service"
    }
    :released => "return"
    :turned_back => "return, not needed"
  }
}

fn moves(plan: Plan, history: History) -> Text {
  rows: List<Row> = history.moves.map(move => [
    plan.names.engines[move.engine.index],
    place_name(plan, move.from),
    place_name(plan, move.to),
    minute(if move.reason is :ordered(promise) { promise.asked } else { none }),
    minute(move.left),
    minute(move.arrived),
    minute(move.confirmed),
    purpose(plan, move),
  ])
  section(
    "Moves",
    ["engine", "from", "to", ">asked", ">left", ">arrived", ">confirmed", "purpose"],
    rows,
  )
}

// A loan lasts from when a crew leaves to give cover until it's confirmed at home.
data Loan { first: Move, last: Move, lent_to: List<Place> }

fn loans(moves: [Move]) -> List<Loan> {
  var all = List<Loan>(), open = Map<Engine, Size>()
  for move in moves {
    is_cover = move.reason is :ordered(promise) and promise.job is :cover(_)
    if open.get(move.engine) is some(at) {
      all[at].last = move
      if move.is_homeward() {
        _ = open.swap_remove(move.engine)
      } else if is_cover {
        all[at].lent_to.push(move.to)
      }
    } else if is_cover {
      open[move.engine] = all.size
      all.push(Loan { first: move, last: move, lent_to: [move.to] })
    }
  }

  all
}

fn borrowed_crews(plan: Plan, history: History) -> Text {
  rows: List<Row> = loans(history.moves).map(loan => {
    Loan { first, last, lent_to } = loan
    back = if last.is_homeward() { last.confirmed } else { none }
    [
      plan.names.engines[first.engine.index],
      place_name(plan, first.from),
      lent_to.map(place => place_name(plan, place)).join(","),
      minute(first.left),
      minute(back),
      if back is some(time) { "{time - first.left}" } else { "still away" },
    ]
  })

  section("Borrowed crews", ["engine", "home", "lent to", ">left", ">back", ">minutes away"], rows)
}

fn fires(plan: Plan, history: History) -> Text {
  rows: List<Row> = plan.fires.map(fire => {
    joined = history.joined[fire.index]
    [
      plan.names.fires[fire.index],
      "{fire.start}-{fire.end}",
      "{joined.size} of {fire.need.count}",
      minute(joined.first()),
      minute(joined.last()),
    ]
  })

  section("Fires", ["fire", "burned", "engines", ">first in", ">last in"], rows)
}

fn districts(plan: Plan, history: History) -> Text {
  rows: List<Row> = plan.districts.map(district => {
    gaps = history.gaps[district.index]
    periods = gaps.periods.map(period => "{period.start}-{period.end}")
    [
      plan.names.districts[district.index],
      plan.names.centers[district.center],
      match district.rank {
        none => "no"
        some(rank) => if rank == required_rank { "yes" } else { "rank {rank}" }
      },
      "{gaps.minutes()}",
      if periods.is_empty() { "-" } else { periods.join(", ") },
    ]
  })

  section("Districts", ["district", "center", "required", ">minutes uncovered", "when"], rows)
}

fn total(plan: Plan, history: History, rank: Rank) -> Text {
  uncovered = plan.districts
    .filter(district => district.rank == rank)
    .sum(district => history.gaps[district.index].minutes())
  label = if rank == required_rank { "Required" } else { "Rank {rank}" }
  "{label} districts were uncovered for {uncovered.with_noun("minute", "minutes")} in all."
}

fn summary(plan: Plan, history: History) -> Text {
  totals = plan.ranks().map(rank => total(plan, history, rank))
  sent = history.traffic.sent.with_commas()
  lost = history.traffic.lost.with_commas()
  repeated = history.traffic.repeated.with_commas()
  ending = if history.is_settled {
    "The run ended at minute {history.minutes - 1}, with every crew at home."
  } else {
    "The run was stopped at minute {history.minutes - 1}, before every crew was confirmed at home."
  }

  """
    {totals.join("\n")}
    Messages: {sent} sent, {lost} lost, {repeated} repeated.
    {ending}

    """
}
