# Notes

## Open questions about the spec
There are none.

## Rules that must always hold
1. All that a report shows is one valid assignment. In it, a course counts twice only where a
   sharing rule allows it, and never beyond a limit, whatever the decisions are. It never counts
   twice in one count or total, or in two lines of a list unless the rule names that very list.
2. A course that I retake earns its credits once, and one that I never pass earns nothing. Nor does a
   waiver, which is never shown as `[x]`.
3. A requirement is marked complete only if the courses and waivers shown for it really meet it.
4. What I'm told about finishing is true, both in the verdict and in the line on doing without the
   `choose` decisions, which keeps all my other decisions. My plan is said to complete the degree
   only if it does, and to fall short only if a search has finished and shown that no assignment
   completes it. A search that didn't finish says so, and blames nothing on my plan.
5. A course that's suggested to me really would bring me closer, and none that would is left out
   without a word. If further courses could complete my degree, I'm never told that no single course
   would make progress.
6. If my plan isn't complete, no requirement with an empty box asks for something that one of my
   passed courses is free to give it.
7. An option is set aside as `[-]` only if it has no course, and its choice is met or has enough
   other options that are chosen, met or under way. While my degree is within reach, an option
   that's out of reach is never why one within reach is `[-]`.
8. Every checklist, suggestion and verdict keeps my decisions: a chosen option is never set aside or
   done without, and an applied course never leaves its requirement.
9. A range or a decisions file that I give is either used as I wrote it or refused.
10. A suggestion's `but` line tells me when its own assignment would cost me a ticked requirement
    that I'd still need. It goes by that assignment, and not by the one that my next audit picks.
11. A total lists only courses that it needs, or that my adviser applied to it.

## Other rules that a user would notice
- A course that only starts a longer option, or one that's out of reach, isn't suggested.
- In judging reach, an assigned course may take another place in its requirement, or give way to a
  larger one. A course to come may fill several lines as far as `share within` and its limits allow,
  whatever other requirements use of those limits. A passed substitute is counted on only for the
  lines that it fills, and an applied course keeps its own place.
- An undecided audit can't tell whether the degree is within reach, so there no option that's out of
  reach sets another aside.
- A suggestion that adds to no requirement is said to advance those that it brings within reach.
- No course is repeated for credit, so each repeat of a choir or thesis needs its own code.
- In every file, a line ends with LF, CR LF or a lone CR.
- Codes and tags ignore case. A code is one word: a subject, a number and perhaps a suffix.
- Reports use the first code of a cross-listed course. Taking it under both codes is a retake.
- A label is refused if it begins with a course, or has one between spaces or commas.
- A mark such as `failed` that begins a line, with a course straight after it, is refused, since it
  could be about that course or the one before.
- A course that's passed stays earned, even if a later attempt is failed.
- A plan's course that isn't in the catalog is an error, so transfer credit needs a catalog entry.
- Grades, prerequisites and the terms in which a course is offered play no part.
- A degree is refused if a list or a substitution matches nothing, or if one requirement asks for
  more than its list offers. Requirements that can't all be met together aren't detected.
- `share … with everything` does nothing if it names the whole degree, which needs `share within`.
- A substitute doesn't inherit the level or tags of the course that it replaces. Nor is it counted
  in what a list offers, or as the largest course that could supply a total.
- Substitutions go one way and don't chain, and `except` overrides them. A course that a requirement
  accepts only by a range, a tag or `any` counts there only as itself.
- A requirement takes no more courses once it's met. Where a total in a longer option could do
  without either of two courses, it lets go of the one that was first passed later.
- A choice inside a longer option takes no more courses once it's met. Its options that have some
  keep them and stay in full, and the rest become `[-]`.
- In a longer option, a substitute for several courses of one count or total stands in for whichever
  leaves room for later courses. The lines of `all of A, B` are filled one by one, in order. A line
  that's then still empty may take a listed course, if another can fill that course's own line.
- A suggestion names a move only if the course would count toward a requirement that it doesn't
  now, and not just in another line. It's then said to leave any longer option that it's shown in.
- A suggestion that switches to another option, without meeting the choice, names what's ticked in
  the nearest option as no longer met.
- When assignments tie, a course tends to go to the requirement that accepts the fewest courses.
  Each line of `all of A, B` counts as accepting one, and `2 of A, B, C` as accepting all three.
- If the nearest assignment pursues an option that's out of reach, the search is run again with a
  new allowance of `--tries`. If that runs out, the audit is undecided.
- An undecided audit suggests no courses. The searches for suggestions share one more allowance of
  `--tries`, and any course that they couldn't judge is named as such.
- An option that's met by waivers alone takes a place in its choice before any that needs a course.
- A waived option holds one of its choice's places, when deciding which others are `[-]`. An option
  that's only partly waived doesn't.
- A choice's score is capped only where something is chosen, so waiving both options of `1 of { … }`
  shows "2 of 1".
- A course can't be applied to a requirement that's just a code, such as `"Writing": ENG101`.
  `substitute` does that job.
- A listed course whose own line is waived may stand in for another line.
- A decision may repeat one of the degree's substitutions, or choose an option that another decision
  already implies. A substitution that matches nothing is refused, as it is in a degree.
- A `choose` brings the line on doing without it even if an `apply` chooses the same option.
- Without `--all`, suggestions stop at 10 kinds and 12 courses of each, and say how many are left.
- Distances are exact, unless the largest courses of a degree's totals come in so many odd sizes
  that their hundredths have no common multiple up to 720,720,000. They're then rounded up slightly,
  so a course that only brings a longer option level may be suggested.
- Credits go up to 10,000 with two decimal places, and requirements nest up to 500 deep.
- A plan of thousands of courses, or a choice of thousands of options in braces, can be undecided
  whatever `--tries` says, since the search stops at 4,096 open decisions.
