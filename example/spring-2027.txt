term: 2027-01-11 to 2027-04-23 "Spring 2027"
meets: Monday, Wednesday
closed: 2027-01-18 "Martin Luther King Day"
closed: 2027-02-03 "Wellness Day"
closed midterm break: 2027-03-08 to 2027-03-12 "Spring Break"
period finals: 2027-04-28 to 2027-05-04

# Away at a conference, with a make-up class on Friday.
no class: 2027-03-24
extra class: 2027-03-26
