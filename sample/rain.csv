gauge,date,inches
barn,2026-07-09,0.10
barn,2026-07-21,0.25
