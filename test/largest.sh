#!/bin/sh
# Runs the built program, $PROGRAM, on courses of the largest size and on a large intake.
set -eu

expect_count() {
  count=$(grep -c -- "$2" "$1" || true)
  [ "$count" = "$3" ] || { echo "expected '$2' $3 times in $1, but found $count"; exit 1; }
}

# Nine places, where each pair shares a subject and each place has two of its own. Any group of
# places can then be the only one that's short, so all 511 of Hall's tests are needed.
awk 'BEGIN {
  for (p = 0; p < 9; p++) {
    list[p] = "Own " p "a, Own " p "b"
    all = all (p ? ", " : "") list[p]
    for (q = 0; q < p; q++) {
      shared = ", Shared " q p
      all = all shared; list[p] = list[p] shared; list[q] = list[q] shared
    }
  }
  print "subjects: " all "\ncourse: Tangled"
  for (p = 0; p < 9; p++) print "1 at credit: " list[p]
}' > tangled
"$PROGRAM" checklist tangled > page
expect_count page '^\[ \] Test' 511

# Two separate lists of 500 subjects need only a test each. Showing that the other 509 are implied
# would take forever if the search tried each choice of subjects.
awk 'BEGIN {
  for (s = 0; s < 500; s++) { arts = arts (s ? ", A" : "A") s; trades = trades (s ? ", T" : "T") s }
  print "subjects: " arts ", " trades "\ncourse: Wide"
  print "5 at credit: " arts "\n4 at pass: " trades
}' > wide
"$PROGRAM" checklist wide > page
expect_count page '^\[ \] Test' 2

# Everyone has credits in English and Biology twice over. Every fourth also has one in Chemistry.
cat > courses <<'END'
subjects: English, Physics, Chemistry, Biology
course: Science
  1 at credit: English
  2 at credit: Physics, Chemistry, Biology
END
awk 'BEGIN {
  for (n = 0; n < 100000; n++) {
    print "applicant: Number " n
    print "WAEC: English C4, Biology B2, Chemistry F9"
    print "NECO: English B3, Biology C6, Chemistry " (n % 4 ? "D7" : "C6")
  }
}' > intake
"$PROGRAM" explain courses intake > verdicts
expect_count verdicts 'Science: passes' 25000
expect_count verdicts 'Fails test 2: needs at least 2 from this list, and has 1' 75000

# With three sittings each, a quarter need one, a quarter two, a quarter three, and the rest fail.
cat > limited <<'END'
subjects: English, Physics, Chemistry, Biology
sittings: 2
course: Science
  1 at credit: English
  2 at credit: Physics, Chemistry, Biology
END
awk 'BEGIN {
  for (n = 0; n < 100000; n++) {
    print "applicant: Number " n
    print "WAEC: English C4, Chemistry F9"
    print "NECO: English E8, Biology " (n % 4 == 3 ? "D7" : "C6")
    print "GCE: Physics B3, Biology " (n % 4 < 2 ? "C5" : "F9") (n % 4 == 1 ? ", English C6" : "")
  }
}' > resits
"$PROGRAM" explain limited resits > verdicts
expect_count verdicts 'Science: passes' 50000
expect_count verdicts 'Needs more sittings than the 2 allowed' 25000
"$PROGRAM" shortlist limited resits > names
awk 'BEGIN {
  print "Science: 50000 of 100000 passed"
  for (n = 1; n < 100000; n += 4) print "  Number " n " (1 sitting)"
  for (n = 0; n < 100000; n += 4) print "  Number " n " (2 sittings)"
}' | cmp - names
"$PROGRAM" shortlist limited resits --reasons > reasons
awk 'BEGIN {
  print "  Rejected:"
  for (n = 2; n < 100000; n += 4) {
    print "    Number " n ": fails test 2 (needs 2, has 1) using WAEC, NECO;" \
      " needs more sittings than the 2 allowed"
    print "    Number " n + 1 ": fails test 2 (needs 2, has 1)"
  }
}' | cat names - | cmp - reasons

# Everyone has eight of the tangled course's nine subjects, so only its last test gives a reason.
awk 'BEGIN {
  for (n = 0; n < 100000; n++) {
    print "applicant: Number " n
    print "WAEC: Shared 01 C4, Shared 12 C4, Shared 23 C4, Shared 34 C4"
    print "NECO: Shared 45 C4, Shared 56 C4, Shared 67 C4, Shared 78 C4"
  }
}' > near_misses
"$PROGRAM" shortlist tangled near_misses --reasons > reasons
expect_count reasons 'fails test 511 (needs 9, has 8)$' 100000

# Output that's lost isn't reported as a success.
if [ -w /dev/full ]; then
  code=0
  "$PROGRAM" checklist courses > /dev/full 2> errors || code=$?
  [ "$code" = 3 ] || { echo "expected exit code 3 on a full disk, but got $code"; exit 1; }
  expect_count errors 'the output is incomplete' 1
fi
