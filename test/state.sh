#!/bin/sh
# Runs a plan the size of a state through the built program: 900 stations on a grid, 1,200 engines,
# three wildfires that burn for up to three days, and 300 small fires.
set -eu

. "$(dirname "$0")/state_plan.sh"

check_state 5 plain
check_state 15 plain
check_state 5 wide
check_state 5 ranked
grep -q '^Rank 3 districts were uncovered' out
