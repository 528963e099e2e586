# Reviews

## 9 January 2027, at 42669ed

Two bugs were found, and both show in the built program. Dates are in 2040, and sites are given as (daily audience, daily rate in cents). Unless a case says otherwise, all sites are in one district, each on its own road, and one crew does 9 jobs a day, every day. Each request is for one board for one fortnight, with a budget of 10,000 and the other defaults.

### Bug 1. A loss or an outage that hits two campaigns can get 500, and can't be recorded

**Input**
1. Put fizz in cola and zoom in car, and add a (10,000, 100).
2. Book fizz from 5 March with `stagger_days` 0. Book zoom from 19 March with `stagger_days` 0 and `spacing_m` 0. Both get a.
3. On one road, add w (100, 10) at 0 m, y (100, 11) at 200 m, and x (100, 12) at 400 m.
4. Report w lost on 20 March alone, and y and x lost from 1 to 20 March.
5. Send `POST /sites/a/losses` with `{"first_day": "2040-03-05"}`.

**Right answer:** 201. Both posters on a are dropped, and each campaign gets what replacements there's room for and is shown how many are still missing (rule 4 in NOTES.md). Without zoom's campaign, the same loss does get 201.

**What it did:** 500 `internal`, and the log says `State.rules rejected a change: a board has one poster at a time`. It does the same after a restart. The loss isn't saved, so both buyers keep the lost board at its full price, with nobody shown missing, and a is sold again to the next request, from 9 April. An outage on a from 5 March to 31 December gets the same 500.

It also happens with the default terms and no earlier loss, as it did in 1 of 2,700 random small agencies that lost their largest board. There the crew does 2 jobs a day, pop is in cola, zoom is in car, and all sites but a are on one road:
1. Add a (20,000, 100). Book pop from 5 March, and again from 19 March.
2. Add b (500, 80) at 400 m, c (2,000, 80) at 0 m, and d (800, 100) at 200 m. Book zoom from 16 March.
3. Add e (500, 50) and f (800, 50), both at 800 m. Book zoom from 12 March.
4. Add g (500, 80) at 800 m, and h (800, 50) at 400 m. Book zoom from 26 March.
5. A loss of a from 5 March gets 500.

### Bug 2. A request in one district is refused as over budget, though a smaller budget books it

**Input:** The crew does 1 job a day. Add a (3,000, 100), b (1,000, 10) and c (1,500, 50), and report a and b lost from 19 to 25 March. Ask for 2 boards from 5 March, with a budget of 1,540.

**Right answer:** 201, with b from 5 March and c from 6 March, at a price of 840. The same request with a budget of 840 gets just that. README.md and NOTES.md allow a request that could be filled to be refused only at a border or over a crew that districts share, and here there's one district.

**What it did:** 409 `over_budget`, "The cheapest set of boards that was found costs 2100 cents." So the planner is sent to ask the buyer for two and a half times the price of a set that's free to book.

It can give `too_few_sites` too. Give all three sites a rate of 100, put a and c 200 m apart on one road, and ask with a budget of 10,000. That's refused, though b and c would do. Once a is lost for good, the same request gets them.

### For the owner to decide

README.md or NOTES.md names each of these, unless it says otherwise. Each was tried, and could hurt a user.
- **A correction can be refused, which the ticket doesn't provide for.** zoom (cola) has a and vroom (car) has b, in sight of it, both from 5 March. Putting zoom in car gets 409 `rivals_in_sight`. The wrong category then stays, on all of zoom's boards, until one buyer gives up a board or a run ends. Meanwhile more car posters can be booked in sight of zoom's. This is the open question in NOTES.md.
- **A correction that's accepted can cost another buyer days.** zoom's poster on a was due to be covered on 19 March and is still up on the 21st, when vroom is due on b. Without a correction, vroom's paste gets 204. After zoom is put in car, it gets 409 `awaiting_cover`. With the cover on the 24th, vroom has lost 3 days and 2,400 people, until a planner asks for a make-good. The manager's reply gives no warning. Does rule 11 allow that?
- **A mistaken loss can wipe out a bill for good.** A poster ran from 5 to 18 March, and was charged 1,400. A loss of 5 March alone, reported afterward, takes the charge to 0, and withdrawing the loss leaves it at 0.
- **A request can be refused at a district border.** One road has boards at 800 and 900 m in one district, and at 1,000 and 1,150 m in the next. If the inner two are cheaper, a request for one in each gets `too_few_sites`, though the outer two would do.
- **A crew that's cut to 0 keeps today's jobs,** and another crew that has room isn't given them. If it can't come, the cover is on no working crew's list.
- **Many sightlines slow a booking down.** With 20,000 sites, 156,000 postings and 100 sightlines for each site, a quote for 500 boards took 12 s. README.md gives 1 s for a booking, and no figure with that many sightlines. It says that other writes wait meanwhile.

### What else was tried, with nothing found
- About 5,700 random agencies of 70 steps each, over HTTP: bookings, quotes, losses, outages, withdrawals, make-goods, cancellations, corrections, and changes to sites, sightlines and crews. An independent model checked bills, audiences, days out, rivals and crews' limits after every step. It also checked that a correction is refused just when there's a clash and changes no campaign, and that no free site is left when a make-good ends short.
- In 2,300 of those, days went by, crews were late, and the server was killed and restarted at each change of date. Those runs, and the cases above in which days go by, used a scratch copy whose only change shifts today's date.
- Strangers, other buyers, planners and a shut-out account on routes that aren't theirs. A booking repeated with its idempotency key across a kill. Eight bookings at once for one board.
- Bad dates, cursors, posting numbers and field names, and a year's campaign from the last day of 2999.
- Data written by the build from before corrections, and then corrected. The largest sizes in test/largest.py.

## 9 January 2027, a second review, at c9becc3

The code is the same as above. Six more bugs were found, and all show in the built program. They're numbered on from the first review's, and use its dates, notation and defaults. Bugs 3, 4 and 6 need only a few sites, and the others need very large input.

### Bug 3. With money to spare, a booking across a border gets under a quarter of the audience that it could

**Input:** One road has a (1,900, 100) at 0 m and b (2,000, 90) at 900 m in north, and c (9,000, 100) at 1,000 m and d (500, 100) at 2,000 m in south. The crew serves both. Ask for one board in north and one in south, in that order, from 5 March.

**Right answer:** a and c, which reach 152,600 for 2,800. The same request with south listed first gets just that. NOTES.md says that the search aims for the largest audience, and may miss the very best set only when money is tight. The only gap that it or README.md gives for a border is a refusal.

**What it did:** 201 with b and d, which reach 35,000 for 2,660, and no warning. A budget of 100,000,000 makes no difference. With ample money, 38 of 604 random quotes for two districts that shared roads missed the best set.

### Bug 4. A make-good leaves a buyer short, though a free site would make it all up

**Input**
1. The crew does 1 job a day, Monday to Friday. Add a (1,000, 100), and book it from Wednesday 7 March.
2. On one road, add b (1,000, 100) at 0 m and c (500, 50) at 200 m.
3. Report b lost from 1 to 11 March and from 19 March, and c lost from 14 March.
4. Report a lost from 12 March, so that 9,000 are missing.

**Right answer:** b from 13 to 18 March, and c from 8 to 12 March with its cover on the 14th. Nobody is then missing (rule 4 in NOTES.md), and b and c share no sold day. c would await its cover while b runs, which the program allows elsewhere: it will book a replacement 200 m from one of the campaign's posters that's awaiting its cover.

**What it did:** b runs from 13 to 18 March, but c on 8 March alone, and 2,500 are missing. A planner's make-good adds nothing. A buyer was left short in this way in 95 of 1,600 random small agencies, which had few crews.

### Bug 5. A loss in a campaign with many districts can get 413, and can't be recorded

**Input:** Add 200 districts, district-0 to district-199, with one site (1,000, 100) in each. Add 200 crews that each serve them all. Book one board in each district from 5 March, with a budget of 1,000,000. Report the first site lost from 5 March.

**Right answer:** 201, as it is with 150 crews. All of this is within the limits in NOTES.md, and README.md warns only of a limit on time.

**What it did:** 413 `over_memory`, and again after a restart. The buyer keeps the lost board at its full price with nobody shown missing, and it's sold again to the next request, from 9 April. An outage from 5 March to 31 December gets 413 too. So does a loss with 100 districts and 700 crews, in a campaign with no stagger and no grace.

### Bug 6. A request in one district is refused, though both boards and the crew are free

This is like bug 2, but needs no loss and no stagger, so try it again once that's mended.

**Input:** The crew does 2 jobs a day. Put fizz in cola and zoom in car. Add a (800, 80), and book zoom from 19 March. Add b (1,000, 100), and ask for 2 boards for fizz from 5 March, with `stagger_days` 0.

**Right answer:** 201, with both from 5 to 18 March, a covered on the 19th and b on the 20th. The same request gets just that if b's audience is 700. A request that could be filled may be refused only between districts.

**What it did:** 409 `too_few_sites`.

### Bug 7. A large booking takes dearer boards, when cheaper ones with the same audience are free

**Input:** The crew does 1,000 jobs a day. Add s0000 to s0999, each with an audience of 90,000. The even ones cost 5,000, and the odd ones 5,100. Ask for a quote for 500 boards for 26 fortnights, with a budget of 10,000,000,000.

**Right answer:** The 500 even ones, for 910,000,000, which is what a budget of just that gets. No written rule settles a tie, but nobody would want to pay more for the same audience, and a quote for 2 boards does take the cheaper ones.

**What it did:** It took 157 of the dearer ones, for 915,714,800. Smaller differences showed with 20 boards.

### Bug 8. A loss panics at the largest figures that a site may have

No real board has these figures, but they're accepted.

**Input:** Add a, b and c, each (100,000,000, 100), and book all three from 5 March for 26 fortnights, with a budget of 1,000,000. Add z (1, 100,000,000). Report a, b and c lost from 5 March, in turn.

**Right answer:** 201 each time, with the rest of the audience shown as missing.

**What it did:** The third gets 500 `unsure` from a panic, again on a retry, and isn't saved.

### For the owner to decide

These weren't in the first review. README.md or NOTES.md names each, unless it says otherwise. Each was tried, and could hurt a user.
- **A way is never made longer to reach a crew, so a shorter outage can leave a buyer worse off.** The crew works Monday to Friday, and is off from 20 to 29 March. a (1,000, 100) is booked from 5 March, with `grace_days` 7. An outage from 14 to 18 March is all made up by extra days. One from 16 to 18 March gets none, and 3,000 stay missing. Does rule 4 allow that?
- **A shared crew can refuse a request for the order of its districts.** Each crew does 1 job a day. x serves n and s, y serves n and e, and z serves s and e on Sundays alone. With no stagger, one board in n and one in s gets `no_crew`, and the same with s first is filled.
- **A tight budget can miss the best set.** a (9,000, 200) and b (3,000, 100) are 200 m apart, and c (1,000, 200) and d (9,000, 500) are on other roads. Two boards for 8,400 get a and c, which reach 140,000, where b and d reach 168,000. In one district, that was 2 of 1,004 random quotes.
- **One board can be replaced by hundreds, to save next to nothing.** a (100,000, 1,000) is booked with a budget of 14,000, and lost. One site of (100,000, 1,001) is free, and 200 of (200, 2). The campaign gets 201 replacements and 402 cents are waived, where the one large site would have needed one paste, and 14 waived.
- **Cutting back a very busy crew can run out of time.** With 4,000 sites, and 78,000 postings on one crew, it took 18 s with 10 sightlines for each site, while other writes wait. With 40 it got 422 `over_cpu`. README.md gives the limit, but no figure for this.
- **A shut-out foreman's crew is still given new jobs,** which only a planner can then see. The crew can't be cut back without naming another foreman. Nor is there a way to let an account back in, reset its password, or use its name again. Neither file says so.

### What else was tried, with nothing found
- 1,600 random agencies of up to 90 steps, over HTTP, with up to three districts that share roads and crews, crews that work few weekdays or take holidays, and runs of up to three fortnights. An independent model checked bills, each withdrawal's days given back, each handover's refusal, crews' job lists, and that a quote matches its booking. None got a 500. In half, days went by, on a scratch copy whose only change shifts today's date.
- Two managers shutting each other out at once. Odd names and passwords, and sessions after a new password, a logout and a restart. A 500-board booking repeated under a key that a quote had used.
- Every list, read to its end at three page sizes. The 101st sightline. Odd numbers and repeated fields in JSON. The first day that can be booked, in three time zones.
- Data from the first build that landed, and going back to that build, which is refused. A journal that's cut short or has a bit changed, a data folder reached through a link, and a second server on the same data.

## Since these reviews

Bugs 1, 2, 3, 4 and 6 are mended. So are the gaps about a way that's never made longer, the order of two districts that share a crew, and a tight budget in a small request. NOTES.md has the owner's answer on corrections. Bugs 5, 7 and 8 are still open.
