term: 2026-08-31 to 2026-12-11 "Fall 2026"
meets: Tuesday, Thursday
closed: 2026-09-07 "Labor Day"
closed midterm break: 2026-10-12 to 2026-10-13 "Fall Break"
closed: 2026-11-25 to 2026-11-27 "Thanksgiving"
period finals: 2026-12-14 to 2026-12-18
