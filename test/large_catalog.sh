#!/bin/sh
# Builds a catalog that's larger than a company's: 1,000 tables, 5,000 metrics and 2,000 reports.
set -eu

awk 'BEGIN {
  for (t = 0; t < 1000; t++) {
    printf "table t%d\n  key id\n  column id number\n  column parent number\n", t
    for (c = 0; c < 30; c++) printf "  column c%d number\n", c
    if (t > 0) printf "link l%d: one t%d(id) to many t%d(parent)\n", t, int((t - 1) / 2), t
    for (m = 0; m < 4; m++) printf "metric m%d_%d = sum(t%d.c%d)\n  where t0.c0 > 0\n", t, m, t, m
    printf "metric ratio%d = m%d_0 / m%d_1\n", t, t, (t * 7 + 1) % 1000
  }
  for (r = 0; r < 2000; r++) {
    printf "report r%d\n  show ratio%d, m%d_2\n", r, r % 1000, (r * 13) % 1000
    printf "  by t0.c1\n  by t0.c2\n  where t0.c3 < 9\n"
  }
}' > large.metrics

"$PROGRAM" build large.metrics --out out > written
test "$(wc -l < written)" -eq 2001
test "$(ls out | wc -l)" -eq 2001
