# Notes

## Open questions
1. **What is "cost per square after waste"?** It's taken to be what the job costs, divided by the
   squares of finished roof. A price per square or per square foot is paid on the waste too, so it
   goes up by the waste percentage. A total is taken to cover its own waste. Dividing by the squares
   bought instead would lower every figure by the same factor.
2. **What are the waste percentages?** SPEC.md gives none. They're 10% up to 4/12, 15% up to 8/12,
   20% up to 12/12, and 25% beyond.
3. **When does a validity period end?** Day 0 is the date that the message was sent, on the sender's
   calendar, or the quote's own date if that's earlier. A quote sent on January 1 and valid for 30
   days is still ranked on January 31.

## Rules that must always hold
1. A steeper roof never gets a smaller waste percentage.
2. A quote whose validity period ended before the comparison date is never ranked, and is listed as
   expired. Every other quote is ranked.
3. A cost per square is the exact cost, rounded once to whole cents, with a half going up.
4. The ranking runs from the lowest cost to the highest, and a tie goes to the quote sent earlier.
5. No quote is ranked on a guess. If its price, its unit or its validity is missing or unclear, I'm
   told so.
6. No message that I saved goes missing from the report.
