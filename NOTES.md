# Notes

## Open questions
SPEC.md is a brief, so these were decided here. The owner may want another answer.

- **Who pays when making up a lost audience costs more than the budget has left?** The agency does. The buyer gets the audience, the price stops at the budget, and the bill shows what was waived. The other reading is to stop at the budget and leave the buyer short.
- **Who approves a budget?** The planner enters one that the buyer has already approved. It never changes afterward.
- **Which brands compete?** Two different brands in the same category. A brand has one category.

## Rules that must always hold
1. My poster is never up within sight of a rival's, even one that is only waiting to be covered.
2. I pay only for days that I booked and on which my poster was really up.
3. I never pay more than the budget that I approved, whatever had to be replaced.
4. When I lose a site, I get its audience back from other sites or extra days, or I'm shown how much is still missing.
5. A booking gives me all the boards that I asked for, spaced as I asked, and none of them is sold to anyone else for the same day.
6. Every poster has a crew booked to paste it and to cover it, and no crew is booked for more than it can do in a day.
7. Other buyers can't see my campaigns.
