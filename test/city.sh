#!/bin/sh
# Runs a city through the built program. Its stations are close together and its districts overlap,
# so each engine has thousands of chains that might free it. It should take seconds, as a state does.
set -eu

# Prints a plan with $1 by $1 stations, in $2 centers. Each block of four stations in one center
# needs 3 pumpers and a ladder. A fire takes 9 engines for three days.
city_plan() {
  awk -v side="$1" -v centers="$2" 'BEGIN {
    print "type pumper\ntype ladder\nlongest-chain 4"
    for (n = 0; n < centers; n++) print "center c" n
    for (i = 0; i < side * side; i++) {
      center[i] = int(int(i / side) * centers / side)
      print "station s" i " in c" center[i] "\nengine p" i " pumper at s" i
      if (i % 3 == 0) print "engine l" i " ladder at s" i
      if (i % 7 == 0) print "engine x" i " pumper at s" i
      print "district d" i " needs 1 pumper,ladder at s" i
      if (i % side) print "road s" i " to s" i - 1 " takes 4"
      if (i >= side) print "road s" i " to s" i - side " takes 4"
      if (i < side || i % side == 0 || center[i] != center[i - side]) continue
      block = "s" i ",s" i - 1 ",s" i - side ",s" i - side - 1
      print "district w" i " needs 3 pumper at " block
      print "district v" i " needs 1 ladder at " block
    }
    print "fire F needs 9 pumper,ladder at 5 past s0 from 10 to 4330"
  }'
}

check_city() {
  timeout 30 "$PROGRAM" plan > out || { echo "$1 failed, or took over 30 seconds"; exit 1; }
  grep -q 'with every crew at home' out
  grep -q ', to free ' out
}

city_plan 8 1 > plan
check_city "a city with one fire"

city_plan 8 2 > plan
check_city "a city with two centers"

city_plan 11 1 > plan
check_city "a city with 121 stations"

# Something is on the move for most of the first day.
city_plan 8 1 > plan
awk 'BEGIN {
  for (n = 0; n < 24; n++)
    print "fire small" n, "needs 1 pumper at 4 past s" n * 29 % 64, "from", n * 60, "to", n * 60 + 45
}' >> plan
check_city "a city with a new fire every hour"

# Wide districts that overlap let the borrowed crews free each other in a great many orders.
awk 'BEGIN {
  print "type pumper\ncenter City"
  for (i = 0; i < 81; i++) {
    need = i % 4 == 0 ? 2 : 1
    print "station s" i " in City"
    for (n = 0; n < need + (i % 9 == 4); n++) { print "engine e" i "-" n " pumper at s" i; count[i]++ }
    if (i * 7 % 4 == 1) print "district d" i " needs " need " pumper at s" i
    else print "district d" i " wants " need " pumper at s" i " rank " 1 + i * 5 % 3
    if (i % 9) print "road s" i " to s" i - 1 " takes " 6 + i * 7 % 9
    if (i >= 9) print "road s" i " to s" i - 9 " takes " 6 + i * 5 % 9
  }
  for (w = 2; w < 8; w++) {
    stations = ""; total = 0
    for (i = 0; i < 81; i++) if ((i * w + int(i / w)) % 3 == 0) { stations = stations ",s" i; total += count[i] }
    print "district w" w " wants " total - w % 4 " pumper at " substr(stations, 2) " rank " 1 + w % 3
  }
  print "fire big needs 22 pumper at 5 past s40 from 10 to 250"
  for (n = 0; n < 12; n++)
    print "fire small" n, "needs 3 pumper at 8 past s" n * 29 % 81, "from", n * 25, "to", n * 25 + 90
}' > plan
check_city "a county with wide districts"
