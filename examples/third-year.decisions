# An adviser's decisions for the student of third-year.plan.

choose "Systems"                     # declared in the second year
waive "First-year writing"           # by placement test
waive MATH220 in "Mathematics"
waive 1.5 credits in "Arts"
apply ENG101 to "Writing intensive"  # taken in an honors section
substitute CS360 for CS320 in "Systems"
