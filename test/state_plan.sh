# Shared by the scripts that run a state.

# Prints the plan, with a center for each square of $1 by $1 stations. If $2 is "wide",
# each five stations in a row also share a district that only takes pumpers, and has one to spare. If
# it's "ranked", a quarter of the districts are required, and a quarter have each rank. If it's
# "serviced", each station's pumper is booked in for up to four hours.
state_plan() {
  awk -v block="$1" -v districts="$2" 'BEGIN {
    side = 30
    print "type pumper\ntype brush\nlongest-move 20"
    if (districts == "wide") print "longest-chain 4"
    for (y = 0; y < side; y++) for (x = 0; x < side; x++) {
      center = "c" int(x / block) "-" int(y / block)
      at = x "-" y
      if (x % block == 0 && y % block == 0) print "center", center
      print "station s" at, "in", center
      print "engine e" at, "pumper at s" at
      if ((x + y) % 3 == 0) print "engine b" at, "brush at s" at
      rank = districts == "ranked" ? (x + 2 * y) % 4 : 0
      if (rank == 0) print "district d" at, "needs 1 pumper,brush at s" at
      else print "district d" at, "wants 1 pumper,brush at s" at, "rank", rank
      if (districts == "wide" && x % 5 == 4) {
        row = "s" at
        for (n = 1; n < 5; n++) row = row ",s" x - n "-" y
        print "district w" at, "needs 4 pumper at", row
      }
      if (districts == "serviced")
        print "service e" at, "at", (x * 131 + y * 577) % 4000, "takes", 10 + (x * 17 + y * 29) % 231
      if (x > 0) print "road s" at, "to s" x - 1 "-" y, "takes", 6 + (x * 7 + y * 3) % 9
      if (y > 0) print "road s" at, "to s" x "-" y - 1, "takes", 6 + (x * 5 + y * 11) % 9
    }
    for (n = 0; n < 3; n++)
      print "fire wild" n, "needs 50 pumper,brush at 25 past s" 5 + n * 9 "-" 22 - n * 8, "from", n * 300, "to", 4320 - n * 500
    for (n = 0; n < 300; n++)
      print "fire small" n, "needs", 1 + n % 2, "pumper,brush at 4 past s" n * 7 % side "-" int(n * 13 / 7) % side, "from", n * 14, "to", n * 14 + 70
    print "outage c0-0 from 100 to 400"
  }'
}

check_state() {
  state_plan "$1" "$2" > plan
  "$PROGRAM" plan --loss 20 --delay 3 > out
  grep -q 'with every crew at home' out
  grep -q ', to free ' out
  [ "$(grep -c '^wild.* 50 of 50 ' out)" = 3 ]
}
