#!/bin/sh
# The longest time with the most lineups, and a large crew on the longest route.
set -e

# Prints a plan for a route of $1 meters, a time of $2 hours and $3 people.
plan() {
  printf 'route: %s m\ntime: %s h\nhandover: 1 s\nslow: stairs, 20 m to 30 m, 50%%\n' "$1" "$2"
  for i in $(seq "$3"); do
    echo "person: P$i, loaded 1.$((i * 37 % 90 + 10)) m/s, empty 2 m/s"
  done
}

plan 200 24 6 > day
"$PROGRAM" day > out
grep -qF 'for 24 h. Tried 720 lineups (every order).' out

plan 10000 24 40 > crowd
"$PROGRAM" crowd > out
grep -qF '40 people on 10000 m for 24 h. Tried 42 lineups (not every order).' out
grep -qF '</svg>' bucket-chain.svg

# A change at every second of the longest time, with the most lineups and with stations.
{
  plan 200 24 6
  echo 'stations: even'
  seq 86399 | awk '{ printf "change: %d s, P%d, loaded 1.%d m/s, empty 2 m/s\n", $1, $1 % 6 + 1, $1 % 90 + 10 }'
} > tiring
"$PROGRAM" tiring --show 1 > out

# The recommended lineup and the stations each have every period, and those add up to their runs.
test "$(grep -c '^From ' out)" = 172800
awk '/ filled = / { left = $4 } /^From / { left -= $3 } /^(Stations|Saved) / && left != 0 { exit 1 }' out

# The most lineups for the longest time, from scattered places, two of which stations have to move.
{
  plan 200 24 6
  echo 'stations: even'
  echo 'start: 0 m, 0 m, 100 m, 100 m, 200 m, 200 m'
} > scattered
"$PROGRAM" scattered > out
grep -qxF 'Starting places: 0 m, 0 m, 100 m, 100 m, 200 m, 200 m' out
grep -qF 'leg: 0 m, 33.333 m, 100 m, 100 m, 166.666 m, 200 m' out

# A large crew is matched to its legs, among stretches of every percentage.
{
  plan 10000 1 40
  echo 'stations: even'
  seq 100 | awk '{ printf "slow: mud, %d m to %d m, %d%%\n", $1 * 97, $1 * 97 + 150, $1 }'
} > matched
"$PROGRAM" matched > out
grep -qF 'Tried 42 lineups (not every order).' out
grep -q '^Best of those tried: ' out
