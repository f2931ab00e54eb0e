# Building it

Hand in a prototype by {{deadline prototype = the last teaching day before the midterm break}}.
Review another team's by {{deadline peer review = Wednesday of week 8, later if closed}}.

Demos run {{demos = the second-to-last meeting to the last meeting}}.
The report is due {{deadline final report = 2 days before finals, earlier if closed,
assigned the first meeting after the midterm break, long}}.
