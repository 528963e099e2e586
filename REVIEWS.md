# Reviews

## 9 January 2027, at 42669ed

Two bugs were found, and both show in the built program. Dates are in 2040, and sites are given as (daily audience, daily rate in cents). Unless a case says otherwise, all sites are in one district, each on its own road, and one crew does 9 jobs a day, every day. Each request is for one board for one fortnight, with a budget of 10,000 and the other defaults.

### Bug 1. A loss or an outage that hits two campaigns can get 500, and can't be recorded

**Input**
1. Put fizz in cola and zoom in car, and add a (10,000, 100).
2. Book fizz from 5 March with `stagger_days` 0. Book zoom from 19 March with `stagger_days` 0 and `spacing_m` 0. Both get a.
3. On one road, add w (100, 10) at 0 m, y (100, 11) at 200 m, and x (100, 12) at 400 m.
4. Report w lost on 20 March alone, and y and x lost from 1 to 20 March.
5. Send `POST /sites/a/losses` with `{"first_day": "2040-03-05"}`.

**Right answer:** 201. Both posters on a are dropped, and each campaign gets what replacements there's room for and is shown how many are still missing (rule 4 in NOTES.md). Without zoom's campaign, the same loss does get 201.

**What it did:** 500 `internal`, and the log says `State.rules rejected a change: a board has one poster at a time`. It does the same after a restart. The loss isn't saved, so both buyers keep the lost board at its full price, with nobody shown missing, and a is sold again to the next request, from 9 April. An outage on a from 5 March to 31 December gets the same 500.

It also happens with the default terms and no earlier loss, as it did in 1 of 2,700 random small agencies that lost their largest board. There the crew does 2 jobs a day, pop is in cola, zoom is in car, and all sites but a are on one road:
1. Add a (20,000, 100). Book pop from 5 March, and again from 19 March.
2. Add b (500, 80) at 400 m, c (2,000, 80) at 0 m, and d (800, 100) at 200 m. Book zoom from 16 March.
3. Add e (500, 50) and f (800, 50), both at 800 m. Book zoom from 12 March.
4. Add g (500, 80) at 800 m, and h (800, 50) at 400 m. Book zoom from 26 March.
5. A loss of a from 5 March gets 500.

### Bug 2. A request in one district is refused as over budget, though a smaller budget books it

**Input:** The crew does 1 job a day. Add a (3,000, 100), b (1,000, 10) and c (1,500, 50), and report a and b lost from 19 to 25 March. Ask for 2 boards from 5 March, with a budget of 1,540.

**Right answer:** 201, with b from 5 March and c from 6 March, at a price of 840. The same request with a budget of 840 gets just that. README.md and NOTES.md allow a request that could be filled to be refused only at a border or over a crew that districts share, and here there's one district.

**What it did:** 409 `over_budget`, "The cheapest set of boards that was found costs 2100 cents." So the planner is sent to ask the buyer for two and a half times the price of a set that's free to book.

It can give `too_few_sites` too. Give all three sites a rate of 100, put a and c 200 m apart on one road, and ask with a budget of 10,000. That's refused, though b and c would do. Once a is lost for good, the same request gets them.

### For the owner to decide

README.md or NOTES.md names each of these, unless it says otherwise. Each was tried, and could hurt a user.
- **A correction can be refused, which the ticket doesn't provide for.** zoom (cola) has a and vroom (car) has b, in sight of it, both from 5 March. Putting zoom in car gets 409 `rivals_in_sight`. The wrong category then stays, on all of zoom's boards, until one buyer gives up a board or a run ends. Meanwhile more car posters can be booked in sight of zoom's. This is the open question in NOTES.md.
- **A correction that's accepted can cost another buyer days.** zoom's poster on a was due to be covered on 19 March and is still up on the 21st, when vroom is due on b. Without a correction, vroom's paste gets 204. After zoom is put in car, it gets 409 `awaiting_cover`. With the cover on the 24th, vroom has lost 3 days and 2,400 people, until a planner asks for a make-good. The manager's reply gives no warning. Does rule 11 allow that?
- **A mistaken loss can wipe out a bill for good.** A poster ran from 5 to 18 March, and was charged 1,400. A loss of 5 March alone, reported afterward, takes the charge to 0, and withdrawing the loss leaves it at 0.
- **A request can be refused at a district border.** One road has boards at 800 and 900 m in one district, and at 1,000 and 1,150 m in the next. If the inner two are cheaper, a request for one in each gets `too_few_sites`, though the outer two would do.
- **A crew that's cut to 0 keeps today's jobs,** and another crew that has room isn't given them. If it can't come, the cover is on no working crew's list.
- **Many sightlines slow a booking down.** With 20,000 sites, 156,000 postings and 100 sightlines for each site, a quote for 500 boards took 12 s. README.md gives 1 s for a booking, and no figure with that many sightlines. It says that other writes wait meanwhile.

### What else was tried, with nothing found
- About 5,700 random agencies of 70 steps each, over HTTP: bookings, quotes, losses, outages, withdrawals, make-goods, cancellations, corrections, and changes to sites, sightlines and crews. An independent model checked bills, audiences, days out, rivals and crews' limits after every step. It also checked that a correction is refused just when there's a clash and changes no campaign, and that no free site is left when a make-good ends short.
- In 2,300 of those, days went by, crews were late, and the server was killed and restarted at each change of date. Those runs, and the cases above in which days go by, used a scratch copy whose only change shifts today's date.
- Strangers, other buyers, planners and a shut-out account on routes that aren't theirs. A booking repeated with its idempotency key across a kill. Eight bookings at once for one board.
- Bad dates, cursors, posting numbers and field names, and a year's campaign from the last day of 2999.
- Data written by the build from before corrections, and then corrected. The largest sizes in test/largest.py.
