#!/bin/sh
# Runs the same state as state.sh, with 900 services.
set -eu

. "$(dirname "$0")/state_plan.sh"

check_state 5 serviced
[ "$(grep -c ' service$' out)" = 900 ]
