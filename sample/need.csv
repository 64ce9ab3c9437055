crop,from,inches_per_week
cotton,2026-06-15,1.05
cotton,2026-07-20,1.25
