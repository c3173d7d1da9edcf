# Notes

## Open questions about the spec
- **What is "progress"?** The spec doesn't say. Here a course makes progress if it leaves less to do
  by the shortest way to the degree. So a course that only starts a longer option isn't suggested.
- **What if two sharing rules cover the same two requirements?** Both limits hold. That's the
  reading that can't call a degree complete by mistake.
- **How far does a substitution reach?** Only to requirements that list the replaced course by its
  code. A substitute doesn't inherit that course's level or tags.
- **Can a course be repeated for credit,** as a choir or a thesis often is? No. The spec says that a
  retake earns its credits once, so the catalog needs a code for each repeat.

## Rules that must always hold
1. A course counts twice only where a sharing rule allows it, and never beyond that rule's limit.
2. A course that I retake earns its credits once, and one that I never pass earns nothing.
3. A requirement is marked complete only if the courses shown for it really meet it.
4. I'm never told that my plan falls short when some assignment of my courses completes the degree.
   A search that didn't finish says so, and blames nothing on my plan.
5. A course that's suggested to me really would bring me closer, and none that would is left out
   without a word.

## Other rules that a user would notice
- Codes and tags ignore case. A code is one word: a subject, a number and perhaps a suffix.
- Reports use the first code of a cross-listed course. Taking it under both codes is a retake.
- A course that's passed stays earned, even if a later attempt is failed.
- A plan's course that isn't in the catalog is an error, so transfer credit needs a catalog entry.
- Grades, prerequisites and the terms in which a course is offered play no part.
- A degree is refused if a list or a substitution matches nothing, or if one requirement asks for
  more than its list offers. Requirements that can't all be met together aren't detected.
- Substitutions go one way and don't chain, and `except` overrides them. A course that a requirement
  accepts anyway counts there only as itself.
- A requirement takes no more courses once it's met, so a total lists only those that it needed.
- When assignments tie, a course tends to go to the requirement that accepts the fewest courses.
- An undecided audit suggests no courses. The searches for suggestions share a second allowance of
  `--tries`, and any course that they couldn't judge is named as such.
- Without `--all`, suggestions stop at 10 kinds and 12 courses of each, and say how many are left.
- Credits go up to 10,000 with two decimal places, and requirements nest up to 500 deep.
- A plan of thousands of courses can be undecided whatever `--tries` says, since the search stops
  at 4,096 open decisions.
