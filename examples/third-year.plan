Fall 2024:   CS101, MATH151, ENG101, PHIL220
Spring 2025: CS102, MATH102 failed, PHYS101, HIST110
Fall 2025:   CS210, MATH102, MATH250, PHYS102, MUS110
Spring 2026: CS220, MATH220, ECON101, CHEM101 withdrawn
Fall 2026:   CS310, CS340, CS350, ENG230
Spring 2027: CS360, CS370, STAT200  # planned
