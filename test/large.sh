#!/bin/sh
# Runs large scenarios through the built program, $PROGRAM, and compares each whole report. Work
# that grew with the square of their size would run into the time limit.
set -eu

# Twenty registers of the most pages, in which every page is delivered and then replaced.
awk 'BEGIN {
  for (r = 10; r < 30; r++) {
    print "register r" r " 9999"
    printf "batch 0 ok"
    for (p = 1; p <= 9999; p++) printf " r%d:%d:old%d_%d", r, p, r, p
    print ""
    for (p = 1; p <= 9999; p++) {
      print "batch 0 ok r" r ":" p ":new" r "_" p
      print "look new" r "_" p " 0 fail"
    }
  }
}' > thick
awk 'BEGIN {
  for (r = 10; r < 30; r++) {
    print "r" r ": published"
    for (p = 1; p <= 9999; p++) print "  page " p " new" r "_" p " pass 2"
    for (p = 1; p < 9999; p++) print "  join " p "-" p + 1 " pass 1"
  }
  print "deliveries: accepted 399960, repeated 0, refused 0"
}' > expected
for workers in 1 16; do
  timeout 50 "$PROGRAM" --workers "$workers" thick > out
  cmp expected out
done

# Many registers of one page, declared backward and delivered in one batch.
awk 'BEGIN {
  for (r = 299999; r >= 100000; r--) print "register r" r " 1"
  printf "batch 0 ok"
  for (r = 100000; r < 300000; r++) printf " r%d:1:s%d", r, r
}' > many
awk 'BEGIN {
  for (r = 100000; r < 300000; r++) print "r" r ": published\n  page 1 s" r " pass 1"
  print "deliveries: accepted 200000, repeated 0, refused 0"
}' > expected
timeout 50 "$PROGRAM" many > out
cmp expected out
