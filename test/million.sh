#!/bin/sh
# Runs every kind of call on a chain of a million keys, without weights and then with them, and
# holds its time against a lookup in a plain Map, so that the limits suit any machine. Each limit is
# about five times what we measured.
set -e

stet build bench/main.stet -o tmp/bench

is_quick() {
  tr -d , < tmp/bench.txt | awk -v mode="$1" '
    BEGIN {
      limit["link in order"] = 5
      limit["clash and loop"] = 15
      limit["link backward"] = 5
      limit["link shuffled"] = 7
      limit["next and previous"] = 7
      limit["first and last"] = 7
      limit["jump"] = 8
      limit["distance"] = 5
      limit["place in the chain"] = 7
      limit["order of two keys"] = 8
      limit["add_all of every link"] = 15000000
      limit["add_all of one link"] = 15
      limit["add_all of a loop"] = 5
      limit["cut and link"] = 30
      limit["cut_before and link"] = 30
      limit["remove and put back"] = 55
      limit["splice_out and put back"] = 55
      limit["reverse"] = 4
      limit["reverse_run"] = 45
      limit["splice_after"] = 65
      limit["all"] = 350000
      limit["chain"] = 250000
      limit["successors"] = 1800000
      if (mode == "weighted") {
        limit["link in order"] = 13
        limit["link backward"] = 13
        limit["link shuffled"] = 10
        limit["add_all of every link"] = 30000000
        limit["add_all of one link"] = 25
        limit["set_weight twice"] = 80
        limit["weight"] = 12
        limit["total"] = 8
        limit["between"] = 18
        limit["reach"] = 85
        limit["reach round a loop"] = 85
        limit["cut and link"] = 55
        limit["cut_before and link"] = 55
        limit["remove and put back"] = 120
        limit["splice_out and put back"] = 120
        limit["reverse"] = 7
        limit["reverse_run"] = 95
        limit["splice_after"] = 250
      }
    }
    { time = $(NF - 1); sub(/ +[0-9]+ ns$/, ""); took[$0] = time }
    END {
      lookup = took["lookup in a plain Map"]
      for (call in limit) {
        if (!(call in took) || took[call] > limit[call] * lookup) {
          print call " took " took[call] " ns, over " limit[call] " lookups of " lookup " ns"
          is_slow = 1
        }
      }
      exit is_slow
    }'
}

# Other work on the machine can spoil a run's times, but slow code spoils them all. A wrong answer
# gets no second try.
time_calls() {
  for _ in 1 2 3; do
    timeout 60 tmp/bench 1000000 "$@" > tmp/bench.txt
    cat tmp/bench.txt
    if is_quick "$@"; then return; fi
  done

  exit 1
}

time_calls
time_calls weighted
