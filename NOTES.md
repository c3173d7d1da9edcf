# Notes

## Open questions about the spec
- **What is "progress"?** The spec doesn't say. Here a course makes progress if it leaves less to do
  by the shortest way to the degree. So a course that only starts a longer option isn't suggested.
- **What if two sharing rules cover the same two requirements?** Both limits hold. That's the
  reading that can't call a degree complete by mistake.
- **How far does a substitution reach?** Only to requirements that list the replaced course by its
  code. A substitute doesn't inherit that course's level or tags.
- **Can a course be repeated for credit,** as a choir or a thesis often is? No. The spec says that a
  retake earns its credits once, so the catalog needs a code for each repeat.

## Rules that must always hold
1. A course counts twice only where a sharing rule allows it, and never beyond that rule's limit.
2. A course that I retake earns its credits once, and one that I never pass earns nothing.
3. A requirement is marked complete only if the courses shown for it really meet it.
4. I'm never told that my plan falls short when some assignment of my courses completes the degree.
   A search that didn't finish says so, and blames nothing on my plan.
5. A course that's suggested to me really would bring me closer, and none that would is left out
   without a word.
