#!/bin/sh
# A changeover of 300 products on 30 shelves has five seconds. Stet counts the work, so a busy machine
# makes no difference. In Chromium, a billion units took about half a second.
set -e

for kind in roomy crowded all_new in_sets too_full one_heap vast alike; do
  stet eval site/src/rules/changeover.tests --cost --for 5m "brings_in_all(:$kind)" |
    awk -v kind="$kind" '
      /=> true/ { is_offered = 1 }
      match($0, /[0-9]+ units of work/) { work = substr($0, RSTART) + 0 }
      END {
        if (!is_offered || !work) { print kind ": nothing was offered, or no work was counted"; exit 1 }
        printf "%s: %.2f billion units of work\n", kind, work / 1e9
        exit work > 5e9
      }'
done
