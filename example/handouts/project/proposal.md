# Proposing a project

Bring your proposal to class on {{deadline proposal = the fifth meeting}}.
Your work plan is due {{deadline work plan = a week after the proposal, later if closed}},
and I'll return it by {{two working days after the work plan}}.
