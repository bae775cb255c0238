#!/bin/sh
# Checks a warehouse of 1,002 tables and 5,302 links, in which each of 500 fact tables leads to over
# 300 others. That takes a few seconds, and a minute if each step of a search looks at every link.
# The path to `country` has three links, so the search for its rivals meets all the fact tables.
set -eu

awk 'BEGIN {
  for (d = 0; d < 200; d++) printf "table dim%d\n  key id\n  column id number\n", d
  for (e = 0; e < 300; e++) {
    printf "table extra%d\n  key id\n  column id number\n", e
    printf "link e%d: one dim0(id) to one extra%d(id)\n", e, e
  }
  printf "table city\n  key id\n  column id number\ntable country\n  key id\n  column id number\n"
  printf "link city: one city(id) to many dim1(id)\nlink country: one country(id) to many city(id)\n"
  for (f = 0; f < 500; f++) {
    printf "table fact%d\n  column n number\n", f
    for (c = 0; c < 10; c++) {
      d = c < 2 ? c : 2 + (f + c * 19) % 198
      printf "link l%d_%d: one dim%d(id) to many fact%d(n)\n", f, c, d, f
    }
  }
  for (m = 0; m < 5000; m++) printf "metric m%d = sum(fact%d.n)\n  where dim1.id > 0\n", m, m % 500
  for (r = 0; r < 2000; r++) {
    printf "report r%d\n  show m%d, m%d, m%d\n", r, r, r + 1, r + 2
    printf "  by dim0.id as a\n  by dim1.id as b\n  by country.id as c\n"
  }
}' > wide.metrics

ulimit -t 30
test "$("$PROGRAM" check wide.metrics)" = 'ok: 1,002 tables, 5,302 links, 5,000 metrics, 2,000 reports'
