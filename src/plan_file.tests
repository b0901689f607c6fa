const two_centers: Str = """
  type pumper
  type brush
  center Valley
  center Hills
  station Oak in Valley
  station Pine in Hills  # a comment

  engine E1 brush at Pine
  """

// What's wrong with this line, if it follows the eight lines above.
fn problem_with(line: Str) -> Text {
  _ = parse("{two_centers}\n{line}") catch e { return "{e.line_number}: {e.message}" }
  "nothing"
}

test "every statement is read" {
  plan = parse(
    two_centers + """

      road Oak to Pine takes 12
      district Town needs 1 pumper,brush at Pine
      district Park wants 2 pumper at Oak
      fire Ridge needs 3 brush at 5 past Oak from 10 to 90
      service E1 at 0 takes 60
      outage Hills from 1 to 2
      outage Hills Valley from 3 to 4
      longest-move 15
      longest-chain 2
      """
  )
  oak = Station { index: 0, center: 0 }
  pine = Station { index: 1, center: 1 }
  expect plan.stations == [oak, pine] and plan.names.stations == ["Oak", "Pine"]
  expect plan.engines == [Engine { index: 0, kind: 1, home: pine }]
  expect plan.roads == [Road { from: oak, to: pine, minutes: 12 }]
  expect plan.districts[0] == District {
    index: 0,
    center: 1,
    need: Need { count: 1, kinds: [0, 1] },
    stations: [pine],
    rank: required_rank,
  }

  expect plan.districts[1].rank is none and plan.districts[1].need.count == 2
  expect plan.fires == [
    Fire {
      index: 0,
      need: Need { count: 3, kinds: [1] },
      near: oak,
      distance: 5,
      start: 10,
      end: 90,
    },
  ]
  expect plan.services == [Service { index: 0, engine: plan.engines[0], due: 0, minutes: 60 }]
  expect plan.outages == [
    Outage { center: 1, other: none, start: 1, end: 2 },
    Outage { center: 1, other: 0, start: 3, end: 4 },
  ]
  expect plan.longest_move == 15 and plan.longest_chain == 2
}

test "a district that wants cover may have a rank" {
  rank = each(1, 2, 3)
  plan = parse("{two_centers}\ndistrict Park wants 1 brush at Pine rank {rank}  # a comment")
  expect plan.districts[0].rank == Rank.of(rank)
}

test "a rank other than 1, 2 or 3 is refused" {
  rank = each("0", "4", "-1", "first", "1.0", "", "1 2", "1 rank 1")
  expect problem_with("district Park wants 1 brush at Pine rank {rank}")
    == "9: expected 'rank 1', 'rank 2' or 'rank 3'"
}

test "the limits have the defaults that README.md gives" {
  expect parse("").longest_move == 30 and parse("").longest_chain == 3
}

test "a plan saved on Windows reads the same" {
  expect parse("\u{feff}" + two_centers.replace("\n", "\r\n")) == parse(two_centers)
}

test problem_with {
  "hydrant Oak"                                    => "9: no statement begins with 'hydrant'"
  "station Elm"                                    => "9: expected 'station NAME in CENTER'"
  "station Oak in Hills"                           => "9: station 'Oak' is declared twice"
  "station Elm in Coast"                           => "9: no center 'Coast' is declared above"
  "type a,b"                                       => "9: a name can't have a comma in it"
  "road Oak to Pine takes 0"                       => "9: '0' isn't a whole number from 1 to 1000000"
  "longest-move 1000001"                           => "9: '1000001' isn't a whole number from 0 to 1000000"
  "outage Hills from 5 to 5"                       => "9: it must end after it starts"
  "outage Hills Hills from 5 to 6"                 => "9: a link joins two different centers"
  "district Town needs 1 brush at Pine,"           => "9: no station '' is declared above"
  "district Town needs 1 brush at Oak,Pine"        => "9: a district's stations must all be in one center"
  "district Town needs 1 pumper at Pine\ntype x"   => "9: Town is uncovered with every engine at home"
  "district Town needs 2 brush at Pine"            => "9: Town is uncovered with every engine at home"
  "district Town needs 1 brush at Pine\ndistrict Vale needs 1 brush at Oak" => "10: Vale is uncovered with every engine at home"
  "district Park wants 2 brush at Pine rank 1"     => "9: Park is uncovered with every engine at home"
  "district Town needs 1 brush at Pine rank 1"     => "9: only a 'wants' district can have a rank"
  "district Town needs 0 brush at Pine"            => "9: '0' isn't a whole number from 1 to 1000000"
  "fire F needs 1 brush at 0 past Oak from 1 to 2" => "9: '0' isn't a whole number from 1 to 1000000"
  "service E1 at 5 takes 0"                        => "9: '0' isn't a whole number from 1 to 1000000"
  "service E1 at -1 takes 5"                       => "9: '-1' isn't a whole number from 0 to 1000000"
  "service E2 at 5 takes 5"                        => "9: no engine 'E2' is declared above"
  "service E1 at 5"                                => "9: expected 'service ENGINE at MINUTE takes MINUTES'"
  "district Town needs 1 pumper at Pine\nengine E2 pumper at Pine" => "nothing"
}
