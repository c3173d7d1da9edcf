course PHIL120 3 "Logic" tags reasoning, humanities, writing
course MATH101 4 "Calculus I" tags reasoning
course HIST110 3 "The Modern World" tags humanities
course ENG101 3 "College Writing" tags writing
course ART100 3 "Drawing"

degree "Foundations": all of {
  "Breadth": all of {
    "Reasoning": 1 course from tag reasoning
    "Humanities": 1 course from tag humanities
    "Writing": 1 course from tag writing
  }
  "Total": 9 credits from any
}

share "Total" with everything
