# Design Studio, {{term, title}}

We first meet on {{kickoff = the first meeting}}.
There's no class over {{midterm break, title}} ({{midterm break}}).

| Work | Due |
|-|-|
| Proposal | {{proposal, short}} |
| Work plan | {{work plan, short}} |
| Prototype | {{prototype, short}} |
| Peer review | {{peer review, short}} |
| Demos | {{demos, short}} |
| Final report | {{final report, short}} |
