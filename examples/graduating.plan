Fall 2023:   CS150, MATH101, ENG101, PHIL220, SPAN101
Spring 2024: CS210, MATH102, PHYS101, HIST110, SPAN102
Fall 2024:   CS220, CS250, MATH220, BIO101
Spring 2025: CS310, CS350, CS305, ECON101, PHIL120
Fall 2025:   CS320, CS340, CS380, HIST320, STAT200
Spring 2026: CS360, CS370, MATH310, PSY101, CHEM101
Fall 2026:   CS490, CS330, ENG230, SOC310, CS399, ART100, PHYS102
