# Notes

## Open questions about the spec
There are none.

## Rules that must always hold
1. All that a report shows is one valid assignment. In it, a course counts twice only where a
   sharing rule allows it, and never beyond a limit, whatever the decisions are. It never counts
   twice in one count or total, or in two lines of a list unless the rule names that very list.
2. A course that I retake earns its credits once, and one that I never pass earns nothing. Nor does
   a waiver, which is never shown as `[x]`.
3. A requirement is marked complete only if the courses and waivers shown for it really meet it.
4. What I'm told about finishing is true, both in the verdict and in the line on doing without the
   `choose` decisions, which keeps all my other decisions. My plan is said to complete the degree
   only if it does, and to fall short only if a search has finished and shown that no assignment
   completes it. A search that didn't finish says so, and blames nothing on my plan.
5. A course that's suggested to me really would bring me closer, and none that would is left out
   without a word. If further courses could complete my degree, I'm never told that no single course
   would make progress.
6. If my plan isn't complete, no requirement with an empty box asks for something that one of my
   passed courses is free to give it.
7. An option is set aside as `[-]` only if it has no course, and its choice is met or has enough
   other options that are chosen, met or under way. While my degree is within reach, an option
   that's out of reach is never why one within reach is `[-]`.
8. Every checklist, suggestion and verdict keeps my decisions: a chosen option is never set aside or
   done without, and an applied course never leaves its requirement.
9. A range or a decisions file that I give is either used as I wrote it or refused.
10. A suggestion's `but` line tells me when its own assignment would cost me a ticked requirement
    that I'd still need. It goes by that assignment, and not by the one that my next audit picks.
11. A total lists only courses that it needs, or that my adviser applied to it.

## Other rules that a user would notice

### The command and its files
- A second `--decisions` or `--tries` is refused.
- In every file, a line ends with LF, CR LF or a lone CR.
- Codes and tags ignore case. A code is one word: a subject, a number and perhaps a suffix.
- Reports use the first code of a cross-listed course. Taking it under both codes is a retake.

### Plans
- A label is refused if it has the word `failed` or `withdrawn`, in any letter case. So is one that
  begins with a course, or has one between spaces or commas.
- A mark such as `failed` that begins a line, with a course straight after it, is refused, since it
  could be about that course or the one before.
- A course that's passed stays earned, even if a later attempt is failed.
- No course is repeated for credit, so each repeat of a choir or thesis needs its own code.
- A plan's course that isn't in the catalog is an error, so transfer credit needs a catalog entry.

### Degrees
- A degree is refused if a range, a tag or a substitution matches nothing, or if one requirement
  asks for more than its courses offer.
- A range goes by numbers alone, so `MUS110..MUS110` takes every MUS course numbered 110, whatever
  its suffix. It's refused if either end has anything after its number, as `MUS110-3` and `CS4A03`
  do.
- A course can count in three places only if each pair of them may share.
- A substitute brings its own credits, and one requirement never counts both it and the course that
  it replaces for that course's place.
- A substitute doesn't inherit the level or tags of the course that it replaces. Nor is it counted
  in what a requirement's courses offer, or as the largest course that could supply a total.
- Substitutions go one way and don't chain, and `except` overrides them. A course that a requirement
  accepts only by a range, a tag or `any` counts there only as itself.
- A course that a requirement lists may stand in there too, once its own place is filled or waived.
  Take `all of A, B`, where B may replace A, and C may replace B. B alone ticks its own line, and
  with C it ticks both.

### Decisions
- A decision is refused at the first line that can't be kept with those before it. That's one that:
  - names an unknown requirement or course, or a requirement of the wrong kind or unit
  - lowers a count or a total by nothing or by all of it, or lowers one that's lowered already
  - chooses more options than a choice needs
  - applies a course that the plan doesn't pass, or so that a sharing rule or limit is broken
  - waives the whole degree, or puts another `choose`, `waive` or `apply` on or inside what's waived
    whole, whichever comes first
  - repeats an earlier decision, or is a substitution that matches nothing
- A decision may repeat one of the degree's substitutions, or choose an option that another decision
  already implies.
- A `choose` or an `apply` chooses every option that is, or contains, its requirement. A waiver
  chooses nothing.
- The options that aren't chosen form a choice for the places that are left, and add at most that
  many to the score. If none are left, they're `[-]` and take no courses, even if they're waived.
- A choice's score is capped only where something is chosen, so waiving both options of `1 of { … }`
  shows "2 of 1".
- What's waived counts as met in its group, takes no course, and is shown without its parts. A total
  or a count that's lowered shows its lowered figure.
- An option that's met by waivers alone takes a place in its choice before any that needs a course.
- A waived option holds one of its choice's places, when deciding which others are `[-]`. An option
  that's only partly waived doesn't.
- An applied course counts there as itself, ahead of other courses, even if other applied courses
  already meet the requirement. It doesn't change the requirement's weight or largest course.
- A course can't be applied to a requirement that's just a code, such as `"Writing": ENG101`.
  `substitute` does that job.

### The line on doing without the `choose` decisions
- It says that the plan would complete the degree, that it would still fall short, or that the
  search didn't finish. That search has its own allowance of `--tries`, and the exit code is 1.
- All the `choose` decisions are left out together. Waivers and substitutions hold, even in an
  option that had been set aside, and an `apply` still chooses the options around it.
- A `choose` brings the line even if an `apply` chooses the same option. An undecided audit never
  has it.

### Distance and reach
- Missing credits count as a fraction of the largest course that could supply them.
- Outside any choice, a requirement that lists only one course weighs 100 times as much as others,
  and one that's `from any` a hundredth as much. A chosen option weighs as if outside any choice.
- Distances are exact, unless the largest courses of a degree's totals come in so many odd sizes
  that their hundredths have no common multiple up to 720,720,000. They're then rounded up slightly,
  so a course that only brings a longer option level may be suggested.
- When assignments tie, a course tends to go to the requirement that accepts the fewest courses.
  Each line of `all of A, B` counts as accepting one, and `2 of A, B, C` as accepting all three.
- Reach is judged for each count, total and list, with substitutes included and decisions kept. A
  group in braces is out of reach if too few of its parts are within reach.
- The closest assignment is chosen among those that keep the degree within reach. If there's none,
  reach is ignored.
- In judging reach, an assigned course may take another place in its requirement, or give way to a
  larger one. A course to come may fill several lines as far as `share within` and its limits allow,
  whatever other requirements use of those limits. A passed substitute is counted on only for the
  lines that it fills, and an applied course keeps its own place.
- If the nearest assignment pursues an option that's out of reach, the search is run again with a
  new allowance of `--tries`. If that runs out, the audit is undecided.
- An undecided audit can't tell whether the degree is within reach, so there no option that's out of
  reach sets another aside.

### Longer options
- When the verdict is "Not complete yet", the longer options that are shown with `[ ]` count courses
  too, so that they can be compared. An option that's out of reach is shown as a longer one, and one
  that the closest assignment leaves as `[-]` takes no courses.
- Each requirement, in the checklist's order, takes the courses that are free, in the order that
  they were first passed. A course is free if it can count there without moving another or breaking
  a sharing rule or limit.
- A requirement takes no more courses once it's met. A course that a total no longer needs is let
  go, and is free for other requirements. Where a total in a longer option could do without either
  of two courses, it lets go of the one that was first passed later.
- A choice inside a longer option takes no more courses once it's met. Its options that have some
  keep them and stay in full, and the rest become `[-]`.
- In a longer option, a substitute for several courses of one count or total stands in for whichever
  leaves room for later courses. The lines of `all of A, B` are filled one by one, in order. A line
  that's then still empty may take a listed course, if another can fill that course's own line.

### Suggestions
- While a course is judged as a suggestion, it still counts as not passed in judging reach.
- A course that only starts a longer option, or one that's out of reach, isn't suggested.
- A suggestion that adds to no requirement is said to advance those that it brings within reach.
- A suggestion's moves start from the assignment that's shown. It names a move only if the course
  would count toward a requirement that it doesn't now, and not just in another line. It's then said
  to leave any longer option that it's shown in.
- The `but` line names only the innermost requirements, and a list counts as one. It leaves out
  anything in a choice that would be met, or in a longer option that's only filled for comparison.
- A suggestion that switches to another option, without meeting the choice, names what's ticked in
  the nearest option as no longer met.
- An undecided audit suggests no courses. The searches for suggestions share one more allowance of
  `--tries`, and any course that they couldn't judge is named as such.
- Without `--all`, suggestions stop at 10 kinds and 12 courses of each, and say how many are left.
