#!/bin/sh
# An import's work grows in step with its file: one that's four times as long may take no more than
# five times the work. Stet counts the work, so a busy machine makes no difference.
set -e

for kind in new_products known_products repeat_at_the_end unknown_columns repeated_columns; do
  stet eval site/src/rules/spreadsheet/importing.tests --cost "import_in_bulk(:$kind, each(2000, 8000))" |
    sed -n 's/.*cost for .*: \([0-9]*\) units of work.*/\1/p' |
    awk -v kind="$kind" '
      { work[NR] = $1 }
      END {
        if (NR != 2) { print kind ": no work was counted"; exit 1 }
        printf "%s: %.1f times the work\n", kind, work[2] / work[1]
        exit work[2] > 5 * work[1]
      }'
done
