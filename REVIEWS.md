# Reviews

## 2027-01-09, at 2901bc6
One bug, which costs an answer but never gives a wrong one, and five gaps for the owner to decide.

### What I tried
- About 370,000 random degrees of 3 to 18 courses, with sharing, limits, substitutes, every kind of
  decision and some tiny `--tries`, against a brute-force model of my own. I compared the verdict,
  the line on other tracks, which suggestions complete the degree, and rule 8 of NOTES.md. There was
  no panic and no wrong answer. The model gave up on about 2,300, and it doesn't measure distance.
- About 380 generated single and double majors, with plans of up to 46 courses and catalogs of 400
  to 3,000. Some had 2,800 transfer substitutes, or areas written as lists of 550 courses. The
  slowest took 51 s at the default tries.
- Odd labels and marks, a byte-order mark, empty and cut-off plans, links, pipes, the report as its
  own plan, a full disk, nesting 500 deep, a list of 3,000 lines, and the least and most `--tries`.

### Bug: `2 of A, B, C` leaves a plan undecided that `2 courses from A, B, C` decides at once
This writes one degree in both wordings, and a plan of 42 courses that completes it:

    degree() { awk -v wording="$1" 'BEGIN {
      for (c = 1; c <= 42; c++) print "course C" c " 3 \"T\""
      print "degree \"D\": all of {"
      for (m = 0; m < 8; m++) print "\"M" m "\": 2 courses from C" 3*m+1 "..C" 3*m+3
      for (a = 1; a <= 13; a++) {
        list = ""
        for (c = 1; c <= 42; c++) if ((c*c*a + c + a*a) % 73 < 27) list = list ", C" c
        print "\"A" a "\": 2 " wording substr(list, 2)
      }
      print "}"
    }'; }
    degree "courses from" > from.degree; degree of > of.degree; seq -f C%g 42 > plan

**The right answer** is "Complete" for both. They ask for the same, and README.md says that the
first wording "is decided in as few tries" as the second.

**What the program did:**
- `tmp/main from.degree plan --tries 100` says "Complete".
- `tmp/main of.degree plan` uses up the default 5 million tries, says "Undecided" and exits with 3.
  With `--tries 50000000` it says "Complete".
- With that degree as the track that wasn't chosen, the last line is "would complete the degree" in
  one wording, and "the search didn't finish" in the other.

It isn't rare. I wrote the general education areas of 333 generated majors both ways, and raised
`--tries` in steps of up to ten times. `2 of` needed a higher step in 81, and a lower one in none.
In 5 it was undecided at the default, where the other wording was decided.

### Gaps for the owner to decide
I saw each of these. All but the last are named in README.md or NOTES.md.
1. **Should a label such as `Not passed:` be refused?** With examples/foundations.degree, the plan
   `Not passed: PHIL120, ENG101, HIST110` is "Complete". So it is under `Dropped:`, `Withdrew:` or
   `Fail:`. A student could be told that they graduate on courses that they never passed.
2. **Should advice avoid an option that can never be finished?** Take `"El": 1 course from A1, A2`
   beside `"Track": 1 of { "Short": all of A1, A2  "Long": all of B1, B2, B3 }`, with no sharing and
   A1 passed. Only Long can complete the degree, yet it's `[-]`, and the one suggestion is A2, which
   "advances Short".
3. **Should a course anywhere in a label be refused?** `Fall 2026 - PHIL120; ENG101; Spring 2027:
   HIST110`, on one line, loses its first two courses without a word, and `Fall 2026 (PHIL120):
   ENG101` loses one. The student is then told that they fall short.
4. **Should `share "D" with everything` be refused where D is the whole degree?** It does nothing,
   without a word. With `"X": A1` and `"T": 3 credits from any`, a plan of A1 is "Not complete yet".
5. **Should a second `--decisions` be refused?** Only the last file is read. With one for the
   department and one for the registrar, the first one's decisions are dropped, and the only sign is
   that the report doesn't list them.

README.md also allows that a full-size plan may be undecided. That happened to 7 of 23 double majors
in one batch, and to none of its 12 single majors. I ran three again with `--tries 50000000`, as the
report advises. All were decided, but two took over a minute, and memory peaked at 4.7 GB.
