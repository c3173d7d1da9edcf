#!/bin/sh
# Runs the built program on a whole university's catalog, and on a puzzle too hard to finish.
set -eu

fail() { echo "$1"; tail -n 5 out; exit 1; }

run() {
  code=0
  "$PROGRAM" "$@" > out || code=$?
}

expect_other_tracks() {
  [ "$code" = 1 ] || fail "other tracks: expected exit code 1, but got $code"
  [ "$(tail -n 1 out)" = "Without the choose decisions, $1" ] || fail "expected to end with: $1"
}

# 10,000 courses in 25 subjects. Each is in up to three of ten general education areas.
awk 'BEGIN {
  split("A B C D E F G H I J K L M N O P Q R S T U V W X Y", subjects)
  for (s = 1; s <= 25; s++) for (n = 100; n < 500; n++) {
    printf "course %s%d %d \"Course\" tags area%d", subjects[s], n, 3 + (n % 5 == 0), n % 10
    if (n % 3 == 0) printf ", area%d", (n + s) % 10
    if (n % 7 == 0) printf ", area%d, writing", (n + 2 * s) % 10
    print ""
  }

  print "degree \"Degree\": all of { \"Major\": all of {"
  print "\"Core\": all of A100, A101, A102, A200, A201, A202, B100, B101 \"Track\": 1 of {"
  for (t = 0; t < 5; t++) printf "\"Track %d\": 4 courses from A3%d0..A3%d9\n", t, t, t + 1
  print "} \"Electives\": 12 credits from A300..A499, B300..B499 } \"General\": all of {"
  for (a = 0; a < 10; a++) printf "\"Area %d\": 6 credits from tag area%d\n", a, a
  print "} \"Writing\": 2 courses from tag writing \"Free\": 9 credits from any"
  print "\"Total\": 120 credits from any }"
  print "share \"Major\" with \"General\" up to 2 courses"
  print "share \"Writing\" with everything share \"Total\" with everything"
}' > degree

cat > plan <<'END'
A100 A101 A102 A200 A201 A202 B100 B101 A320 A325 A331 A339 A400 A401 B300 B301
C210 C211 C212 C213 C214 C215 C216 C217 C218 C219
D420 D421 D422 D423 D424 D425 D426 D427 D428 D429
E111 E222
END
run degree plan
[ "$code" = 0 ] || fail "a four-year plan: expected exit code 0, but got $code"

head -n 2 plan > junior
run degree junior
[ "$code" = 1 ] || fail "a junior's plan: expected exit code 1, but got $code"
grep -q 'other courses would help too' out || fail "expected suggestions"
if grep -q 'search stopped' out; then fail "expected every course to be judged"; fi

# The junior has declared a track that's further off, and has a decision of every other kind.
cat > decisions <<'END'
choose "Track 4"
waive "Area 9"  waive A202 in "Core"  waive 6 credits in "Total"
apply C210 to "Electives"  apply C210 to "Area 1"
substitute D420 for B101
END
run degree junior --decisions decisions
[ "$code" = 1 ] || fail "decisions: expected exit code 1, but got $code"
grep -q 'advances Track 4' out || fail "expected advice for the chosen track"
if grep -qE 'advances .*Track [0-3]|search stopped' out; then
  fail "expected every course to be judged, for the chosen track"
fi
expect_other_tracks 'this plan would still fall short.'

# The four-year plan has finished a track other than the one that was declared.
echo 'choose "Track 4"' > decisions
run degree plan --decisions decisions
expect_other_tracks 'this plan would complete the degree.'

# The same junior has passed B100, which the core needs, and so would the shorter capstone.
sed 's/"Free":/"Capstone": 1 of { "Short": all of B100, Y499 "Long": all of Y400, Y401, Y402 } &/' \
  degree > capstone
run capstone junior --all
[ "$code" = 1 ] || fail "a dead end: expected exit code 1, but got $code"
grep -q 'advances .*Long' out || fail "expected advice for the option that's within reach"
if grep -qE 'advances .*Short|search stopped' out; then
  fail "expected every course to be judged, and no advice for Short"
fi

# Two long options take 4,000 courses, of which they may share half.
awk 'BEGIN {
  for (n = 1; n <= 4010; n++) printf "course P%d 3 \"Course\"\n", n
  print "course Q1 3 \"Course\" degree \"Choice\": 1 of { \"Short\": Q1"
  print "\"First\": 4010 courses from P1..P4010 \"Second\": 4010 courses from P1..P4010 }"
  print "share within \"Choice\" up to 2000 courses"
}' > degree
awk 'BEGIN { for (n = 1; n <= 4000; n++) print "P" n }' > plan
run degree plan
[ "$code" = 1 ] || fail "long options: expected exit code 1, but got $code"
grep -qF 'First (4000 of 4010 courses)' out || fail "expected every course in the first option"
grep -qF 'Second (2000 of 4010 courses)' out || fail "expected the limit's worth in the second"

# Every one of those courses is applied to one option, and as many as the limit allows to another.
sed 's/1 of {/2 of {/' degree > both
awk '{ print "apply " $1 " to \"First\"" } NR <= 2000 { print "apply " $1 " to \"Second\"" }' \
  plan > decisions
run both plan --decisions decisions
[ "$code" = 1 ] || fail "6,000 decisions: expected exit code 1, but got $code"
grep -qF 'Second (2000 of 4010 courses)' out || fail "expected just the applied courses"
echo 'apply P4000 to "Second"' >> decisions
run both plan --decisions decisions 2> err
grep -qF 'decisions:6001:' err || fail "expected the decision that's over the limit to be refused"
sed '$s/.*/choose "First"/' decisions > declared
run both plan --decisions declared
expect_other_tracks 'this plan would still fall short.'

# The last course meets a total by itself, so 4,000 are let go, and then again in a longer option.
awk 'BEGIN {
  for (n = 1; n <= 4000; n++) printf "course P%d 1 \"Course\"\n", n
  print "course P4001 5000 \"Course\" course Q1 3 \"Course\" course Q2 3 \"Course\""
  print "degree \"Spare\": all of { \"Total\": 5000 credits from P1..P4001"
  print "\"Choice\": 1 of { \"Short\": Q1 \"Long\": all of { \"Both\": all of Q1, Q2"
  print "\"Again\": 5000 credits from P1..P4001 } } } share \"Total\" with \"Again\""
}' > degree
awk 'BEGIN { for (n = 1; n <= 4001; n++) print "P" n }' > plan
run degree plan
[ "$code" = 1 ] || fail "spare courses: expected exit code 1, but got $code"
[ "$(grep -c '(5000 of 5000 credits): P4001$' out)" = 2 ] || fail "expected one course in each"

# Each of 20 substitutes could fill two of 40 lines, but only 10 may, so the list is out of reach.
awk 'BEGIN {
  for (n = 1; n <= 40; n++) printf "course P%d 3 \"Course\" course S%d 3 \"Course\"\n", n, n
  for (n = 1; n <= 50; n++) printf "course Q%d 3 \"Course\"\n", n
  lines = "all of P1"
  for (n = 2; n <= 40; n++) lines = lines ", P" n
  print "degree \"Lists\": all of { \"Core\": " lines " \"Track\": 1 of { \"Short\": " lines
  print "\"Long\": 50 courses from Q1..Q50 } } share within \"Short\" up to 10 courses"
  for (n = 1; n <= 40; n++) printf "substitute S%d for P%d in \"Short\"\n", (n + 1) / 2, n
}' > degree
awk 'BEGIN { for (n = 1; n <= 40; n++) print "P" n }' > plan
run degree plan
[ "$code" = 1 ] || fail "shared lines: expected exit code 1, but got $code"
grep -q 'advances Long' out || fail "expected advice for the option that's within reach"
if grep -q 'advances Short' out; then fail "expected no advice for the dead end"; fi

# Any one of 5,000 courses completes this degree.
awk 'BEGIN {
  for (n = 1; n <= 5000; n++) printf "course P%d 3 \"Course\"\n", n
  printf "degree \"Wide\": 1 of P1"
  for (n = 2; n <= 5000; n++) printf ", P%d", n
}' > degree
echo P1 > plan
run degree plan
[ "$code" = 0 ] || fail "a long list: expected exit code 0, but got $code"

# This plan completes its degree, but takes more decisions than the search can keep open.
awk 'BEGIN {
  for (n = 1; n <= 5000; n++) printf "course P%d 3 \"Course\"\n", n
  print "degree \"Deep\": all of { \"First\": 4999 courses from any \"Second\": 1 course from any }"
}' > degree
awk 'BEGIN { for (n = 1; n <= 5000; n++) print "P" n }' > plan
run degree plan
[ "$code" = 3 ] || fail "too many decisions: expected exit code 3, but got $code"
if grep -qE 'needs|Not complete|\[ \]' out; then fail "a search that was too deep blamed the plan"; fi

# Nor is the plan blamed when that's the track that wasn't chosen.
as_other_track() {
  sed 's/^degree /course Q1 3 "Course" degree "Tracks": 1 of { "Declared": Q1 /' degree > tracks
  echo '}' >> tracks
  echo 'choose "Declared"' > decisions
  run tracks plan --decisions decisions
  expect_other_tracks "the search didn't finish. Try a larger --tries."
}

as_other_track

# Odd totals can't be filled exactly by even credits, and the search has no quick way to see that.
awk 'BEGIN {
  for (n = 1; n <= 60; n++) printf "course P%d %d \"Course\"\n", n, 2 * n
  print "degree \"Puzzle\": all of {"
  for (r = 0; r < 12; r++) printf "\"Total %d\": 305 credits from any\n", r
  print "}"
}' > degree
awk 'BEGIN { for (n = 1; n <= 60; n++) print "P" n }' > plan
run degree plan
[ "$code" = 3 ] || fail "the puzzle: expected exit code 3, but got $code"
if grep -qE 'needs|Not complete|\[ \]' out; then fail "an unfinished search blamed the plan"; fi
as_other_track
