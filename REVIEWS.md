# Reviews

## 2027-01-09, at 2901bc6
One bug, which costs an answer but never gives a wrong one, and five gaps for the owner to decide.

### What I tried
- About 370,000 random degrees of 3 to 18 courses, with sharing, limits, substitutes, every kind of
  decision and some tiny `--tries`, against a brute-force model of my own. I compared the verdict,
  the line on other tracks, which suggestions complete the degree, and rule 8 of NOTES.md. There was
  no panic and no wrong answer. The model gave up on about 2,300, and it doesn't measure distance.
- About 380 generated single and double majors, with plans of up to 46 courses and catalogs of 400
  to 3,000. Some had 2,800 transfer substitutes, or areas written as lists of 550 courses. The
  slowest took 51 s at the default tries.
- Odd labels and marks, a byte-order mark, empty and cut-off plans, links, pipes, the report as its
  own plan, a full disk, nesting 500 deep, a list of 3,000 lines, and the least and most `--tries`.

### Bug: `2 of A, B, C` leaves a plan undecided that `2 courses from A, B, C` decides at once
This writes one degree in both wordings, and a plan of 42 courses that completes it:

    degree() { awk -v wording="$1" 'BEGIN {
      for (c = 1; c <= 42; c++) print "course C" c " 3 \"T\""
      print "degree \"D\": all of {"
      for (m = 0; m < 8; m++) print "\"M" m "\": 2 courses from C" 3*m+1 "..C" 3*m+3
      for (a = 1; a <= 13; a++) {
        list = ""
        for (c = 1; c <= 42; c++) if ((c*c*a + c + a*a) % 73 < 27) list = list ", C" c
        print "\"A" a "\": 2 " wording substr(list, 2)
      }
      print "}"
    }'; }
    degree "courses from" > from.degree; degree of > of.degree; seq -f C%g 42 > plan

**The right answer** is "Complete" for both. They ask for the same, and README.md says that the
first wording "is decided in as few tries" as the second.

**What the program did:**
- `tmp/main from.degree plan --tries 100` says "Complete".
- `tmp/main of.degree plan` uses up the default 5 million tries, says "Undecided" and exits with 3.
  With `--tries 50000000` it says "Complete".
- With that degree as the track that wasn't chosen, the last line is "would complete the degree" in
  one wording, and "the search didn't finish" in the other.

It isn't rare. I wrote the general education areas of 333 generated majors both ways, and raised
`--tries` in steps of up to ten times. `2 of` needed a higher step in 81, and a lower one in none.
In 5 it was undecided at the default, where the other wording was decided.

### Gaps for the owner to decide
I saw each of these. All but the last are named in README.md or NOTES.md.
1. **Should a label such as `Not passed:` be refused?** With examples/foundations.degree, the plan
   `Not passed: PHIL120, ENG101, HIST110` is "Complete". So it is under `Dropped:`, `Withdrew:` or
   `Fail:`. A student could be told that they graduate on courses that they never passed.
2. **Should advice avoid an option that can never be finished?** Take `"El": 1 course from A1, A2`
   beside `"Track": 1 of { "Short": all of A1, A2  "Long": all of B1, B2, B3 }`, with no sharing and
   A1 passed. Only Long can complete the degree, yet it's `[-]`, and the one suggestion is A2, which
   "advances Short".
3. **Should a course anywhere in a label be refused?** `Fall 2026 - PHIL120; ENG101; Spring 2027:
   HIST110`, on one line, loses its first two courses without a word, and `Fall 2026 (PHIL120):
   ENG101` loses one. The student is then told that they fall short.
4. **Should `share "D" with everything` be refused where D is the whole degree?** It does nothing,
   without a word. With `"X": A1` and `"T": 3 credits from any`, a plan of A1 is "Not complete yet".
5. **Should a second `--decisions` be refused?** Only the last file is read. With one for the
   department and one for the registrar, the first one's decisions are dropped, and the only sign is
   that the report doesn't list them.

README.md also allows that a full-size plan may be undecided. That happened to 7 of 23 double majors
in one batch, and to none of its 12 single majors. I ran three again with `--tries 50000000`, as the
report advises. All were decided, but two took over a minute, and memory peaked at 4.7 GB.

## 2027-01-09, second review, at 0403c24
Three bugs, of which the first gives wrong verdicts, and two more gaps for the owner to decide. The
program hasn't changed since the review above, so I looked where that one didn't.

### What I tried
- About 27,000 random degrees of 6 to 11 courses, nested up to four deep, with sharing, limits,
  substitutes and every kind of decision, against a brute-force model of my own that measures
  distance and reach. The verdict, the distance of the assignment shown, the courses suggested,
  their order and "completes the degree" all agreed. The model gave up on 631 more. It leaves out
  `share within` a list of lines.
- About 47,000 degrees of 14 to 30 courses, each with its catalog, parts, rules, plan and decisions
  in three orders. The order never changed the verdict, the courses suggested or the last line.
- About 160,000 random plans and decisions on examples/computer-science.degree and three variants
  of it. None panicked, was undecided or took a tenth of a second.
- Choices of 10 to 200 majors and minors, overlapping substitutes under a `share within` limit (3 s
  at worst), and ranges over codes with suffixes and leading zeros.

### Bug 1: a range such as `MUS110-3..MUS110-4` takes in courses that are outside it
NOTES.md says that each repeat of a choir or thesis needs its own code, so take this degree, with
the plan `MUS110-1, MUS110-2`:

    course MUS110-1 1 "Choir I"    course MUS110-2 1 "Choir II"
    course MUS110-3 1 "Choir III"  course MUS110-4 1 "Choir IV"
    course ART100 3 "Drawing"
    degree "Advanced choir": 2 courses from MUS110-3..MUS110-4

**The right answer** is "Not complete yet", since neither course is in the range. Refusing the range
would do too, as the program does with `MUS110A..MUS110B`.

**What the program did:** it said `[x] Advanced choir (2 of 2 courses): MUS110-1, MUS110-2` and
"Complete", and exited with 0.
- It also fails a student who has finished. With `2 credits from any except MUS110-3..MUS110-4`,
  the same plan is "Not complete yet", and each of its courses "isn't used".
- Likewise `CS4A03..CS4B03` accepts CS4Z03, and the backward `MUS110-4..MUS110-3` accepts MUS110-1.

### Bug 2: an undeclared student waits minutes for suggestions, where a degree offers 200 majors
This writes a catalog of 10,000 courses, a choice of major and of minor, and a plan of 8 courses:

    awk 'BEGIN {
      for (c = 0; c < 10000; c++) print "course C" c, 3 + c%7%2, "\"T\" tags g" c*c%23
      print "degree \"BA\": all of {"
      for (k = 0; k < 2; k++) {
        kind = k ? "Minor" : "Major"; print "\"" kind "\": 1 of {"
        for (m = 0; m < 200; m++) {
          name = "\"" kind " " m; c = 50*m; core = "C" c
          for (i = 1; i < (k ? 2 : 10); i++) core = core ", C" c + i
          print name "\": all of { " name " core\": all of " core
          print name " electives\": 12 credits from C" c + 10 "..C" c + 49 " }"
        }
        print "}"
      }
      for (g = 1; g <= 4; g++) print "\"Area " g "\": 2 courses from tag g" g
      print "\"Total\": 120 credits from any } share \"Total\" with everything"
    }' > degree
    echo C0 C1 C60 C111 C222 C333 C444 C555 > plan

**The right answer** is the same report within seconds. README.md says that the default tries take
"a few seconds and a few hundred megabytes if they're all needed", and that most plans need a tiny
part of that. It does allow "longer for a checklist of hundreds of lines", and this one has 424
boxes. But this is an easy first-year plan, and it takes minutes.

**What the program did:** `tmp/main degree plan` printed nothing for 104 to 112 s, and used 680 MB.
The report was then whole.
- With `--tries 10000`, the same checklist and verdict take 1 s, but some courses aren't judged.
  With `choose "Major 0" choose "Minor 1"`, the report takes 1 s too.
- Half as many majors, minors and courses take 14 s, and a quarter take 2 s.
- Another such degree, with tracks in each major and limits on sharing, took 207 s and 1.1 GB.

### Bug 3: a total lists a course that it doesn't need, and keeps it from an option that wants it
This one is small, and changed no verdict. The plan is `A1, A2, A3`:

    course A1 1 "T"  course A2 3 "T"  course A3 3 "T"
    course B1 3 "T"  course B2 3 "T"  course B3 3 "T"  course B4 3 "T"
    degree "D": all of {
      "Science": 6 credits from A1..A3
      "Track": 1 of { "Short": B1  "Long": 3 courses from A1, B2, B3, B4 }
    }

**The right answer** has A2 and A3 in Science, and A1 in Long. NOTES.md says that "a total lists
only those that it needed".

**What the program did:** it showed `Science (7 of 6 credits): A1, A2, A3`, and said that Long
"needs 3 courses", when two more would do. With `"Long": all of A1, B2, B3` and B2 passed too, it
suggests B1 "with A1 moving from Long to Science", though Science has its 6 credits without A1.

### More gaps for the owner to decide
I saw both. NOTES.md names them.

6. **Should a suggestion say when a met requirement would lose its course?** Take
   `"Major": all of PHIL120, STAT200`, and a "General" of `"Humanities": 1 course from PHIL120,
   HIST110` and `"Numeracy": STAT200`, with `share "Major" with "General" up to 1 course`. With
   PHIL120 passed, Humanities is `[x]`, and all that's said of STAT200 is that it "advances Major
   and Numeracy", which are all that's left. Once the student takes it, Humanities is `[ ]`. That's
   the surprise that SPEC.md wants to spare them.
7. **Should a degree that no plan could complete be refused, or named as such?** In
   examples/computer-science.degree, add `"Calculus": MATH102` to "General education" and leave out
   `share "Major" with "General education"`. examples/graduating.plan is then "Not complete yet",
   and "needs MATH102", which it has passed. Nothing says that the degree is at fault.
