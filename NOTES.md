# Notes

## Open questions for the owner
SPEC.md is silent on these. Each says what the program does today.

1. **Does a guaranteed date outrank a hardship advance?** Yes. The date is a contract, so cash that
   a coming date needs is held back from advances as well as from the queue.
2. **What if a resident's own home sells for less than their refund?** The rest is still owed. It
   joins the back of the common queue on the day of the resale.
3. **On which day is money paid?** Once a month, on the last day. So a date in the middle of a month
   has to be met at the end of the month before.
4. **Can a refund be paid in parts?** Yes. The person at the front of the queue gets whatever can be
   spared, and stays at the front.

## Rules that must always hold
1. The proceeds of my home pay me first, if my contract ties my refund to it.
2. An advance reduces my final refund by exactly the amount advanced, and nobody is paid more than
   they're owed.
3. Nobody passes me in the common queue without a contractual deadline or a recorded hardship.
4. The village never pays out cash that it doesn't have, and no cash goes missing.
5. My guaranteed date isn't missed because the cash went to the queue or to an advance.
6. If a guaranteed date is going to be missed, the plan says so, and names the first.
