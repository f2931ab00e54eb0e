# Notes

## Open questions
The spec leaves these open. Each has the answer that the program gives today.
- **Is a "teaching day" a day on which this class meets?** No: it's any open day of the term. A day
  on which this class meets is a "meeting".
- **What if a deadline lands on a closed day and declares no direction?** That's a mistake to mend.
  The program neither picks a direction nor leaves the deadline there.
- **Does a week-long break have a week number?** No. A week with no teaching day isn't counted.
- **How many deadlines make a pile-up?** Two in three days running, unless the command says otherwise.
- **What is "before"?** Today's marks on the previous term's calendar. Old output isn't read.
- **When does the work for a deadline start?** Where its mark says. Otherwise at the earlier event
  that it's counted from, or else at the deadline before it, or else with the term.

## Rules that must always hold
1. A named event has the same date in every handout.
2. A deadline moves only if it lands on a closed day, only in the direction that I declared, and no
   further than the nearest open day.
3. A date that depends on a deadline follows it to where it moved.
4. A circular definition is reported, and nothing in the circle or depending on it gets a date.
5. "The fifth meeting" is the fifth time that the class really meets, and never a holiday.
6. I'm told of every pile-up, change of order and loss of working time.
7. My originals are never changed, my prose comes through as I wrote it, and nothing is written
   while any mark has no date.
