Fall 2026:   PHIL120, ENG101 failed
Spring 2027: ENG101
