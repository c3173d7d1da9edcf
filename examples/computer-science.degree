# The catalog comes first: a code, its credits, a title, and any tags.

course CS101 4 "Programming I"
course CS102 4 "Programming II"
course CS150 4 "Accelerated Programming"
course CS210 4 "Data Structures"
course CS220 4 "Computer Organization"
course CS250/MATH250 3 "Discrete Mathematics" tags reasoning
course CS305 3 "Computing and Society" tags ethics, social, writing
course CS310 4 "Operating Systems"
course CS320 3 "Networks"
course CS330 3 "Databases"
course CS340 4 "Compilers"
course CS350 3 "Algorithms"
course CS360 3 "Theory of Computation"
course CS370 3 "Machine Learning"
course CS380 3 "Computer Graphics" tags arts
course CS399 1 "Internship"
course CS490 4 "Capstone Project" tags writing

course MATH101 4 "Calculus I" tags reasoning
course MATH102 4 "Calculus II" tags reasoning
course MATH151 5 "Honors Calculus" tags reasoning
course MATH220 3 "Linear Algebra" tags reasoning
course MATH310 3 "Probability"
course MATH340 3 "Number Theory"
course STAT200 3 "Statistics" tags reasoning

course PHYS101 4 "Mechanics" tags science
course PHYS102 4 "Electricity and Magnetism" tags science
course BIO101 4 "Cell Biology" tags science
course BIO240 3 "Bioethics" tags ethics, humanities
course CHEM101 4 "General Chemistry" tags science

course ENG101 3 "College Writing"
course ENG230 3 "World Literature" tags humanities, writing
course ENG310 3 "Writing Fiction" tags arts, writing
course HIST110 3 "The Modern World" tags humanities, social
course HIST320 3 "History of Science" tags humanities, writing
course PHIL120 3 "Logic" tags humanities, reasoning
course PHIL220 3 "Moral Problems" tags ethics, humanities, social
course ECON101 3 "Microeconomics" tags social
course PSY101 3 "Psychology" tags social
course SOC310 3 "Cities" tags social, writing
course ART100 3 "Drawing" tags arts
course MUS110 1.5 "Choir" tags arts
course MUS120 1.5 "Piano" tags arts
course SPAN101 4 "Spanish I"
course SPAN102 4 "Spanish II"

degree "B.S. in Computer Science": all of {
  "Major": all of {
    "Introduction": 1 of {
      "Two-term introduction": all of CS101, CS102
      "One-term introduction": CS150
    }
    "Core": all of CS210, CS220, CS250, CS350, CS490
    "Mathematics": all of MATH101, MATH102, MATH220
    "Track": 1 of {
      "Systems": all of {
        "Systems foundation": CS310
        "Systems options": 2 courses from CS320, CS330, CS340
      }
      "Theory": all of {
        "Theory foundation": CS360
        "Theory options": 2 courses from CS340, CS370, MATH310, MATH340
      }
    }
    "Major electives": 9 credits from CS300..CS499, MATH300..MATH499 except CS399
  }

  "General education": all of {
    "First-year writing": ENG101
    "Reasoning": 1 course from tag reasoning
    "Science": 8 credits from tag science
    "Humanities": 2 courses from tag humanities
    "Social science": 2 courses from tag social
    "Ethics": 1 course from tag ethics
    "Arts": 3 credits from tag arts
  }

  "Writing intensive": 2 courses from tag writing
  "Upper level": 36 credits from 300..499
  "Total credits": 120 credits from any
}

share "Major" with "General education" up to 2 courses
share "Writing intensive" with everything
share "Upper level" with everything
share "Total credits" with everything

substitute MATH151 for MATH101
substitute STAT200 for MATH310 in "Theory"
