# Notes

README.md explains the words that are used here.

## Rules that must always hold
These are in a buyer's words.

1. My poster is never up within sight of a rival's, even one that is hidden by an outage or is only waiting to be covered.
2. I pay only for days that I booked and on which my poster was really up.
3. I never pay more than the budget that I approved, whatever had to be replaced.
4. When I lose a site or my board is out, I get its audience back from other sites or extra days whenever there's room, and otherwise I'm shown how much is still missing.
5. A booking gives me all the boards that I asked for, spaced as I asked, and none of them is sold to anyone else for the same day.
6. Every poster has a crew booked to paste it and to cover it, and no crew is booked for more than it can do in a day. After a crew is cut back, its limit holds from tomorrow.
7. Other buyers can't see my campaigns. A buyer may also be a foreman, and then sees their crew's jobs, whoever's they are, without prices.
8. A make-good never takes a way when another that's open to it costs less for each person I'm missing, unless it's the first choice after a loss or an outage. Rule 4 comes first: it doesn't leave me short to save money.
9. I'm never charged for a day on which my board was out, nor told that it reached anyone, and an outage takes no other day from me.
10. Withdrawing an outage never leaves me with more audience missing, and never takes a day that has begun or that I first booked.
11. My brand has just one category at a time, in all of its campaigns, old and new. Correcting a category changes none of my boards, my days, my bill or my audience when it's made, so it starts no make-good. It can be done at any time, unless it would put rivals in sight of each other: their posters are both up, or are booked for the same day, counting the days of their pastes and covers. A new rival's overdue poster doesn't stop it if mine is booked for after that cover's day, but my paste then waits for the cover and can lose days.
12. A loss or an outage is never refused because its make-goods get in each other's way.
13. When I'm told that my budget is too small, the price that I'm given is that of a set with crews. That budget, or any larger, books my request while nothing else changes. If no such set is found at any price that a budget may be, I get `too_few_sites` or `no_crew` instead.
14. The order in which I list my districts never changes my audience or my price. Where one has to go before another and nothing else settles it, they go by name, as in the numbers of my postings and in make-goods.

## Other rules

### Booking
- A campaign starts on any day from tomorrow. Each board goes up within `stagger_days` of that, as early as a crew can come without leaving another of its boards with none, and runs whole fortnights from its own first day.
- Spacing is measured along one road, across district borders too, and only between a campaign's own boards. It counts only sold days, so a poster may await its cover near another of them.
- The search aims for the largest audience within the budget, and then for the lower price.
- With two districts, a request does at least as well as with either one choosing its boards and crews first: filled before refused, then the larger audience, then the lower price.
- A poster is booked to be covered within a week of its last day. The next one can go up on the same board that day, and a rival in sight of it the day after.
- A poster that's overdue for covering is planned around as if it will stay for another fortnight.

### Crews
- A poster can be pasted late, up to its last day. The days that were missed show as missing audience until a planner asks for a make-good or reports them lost. Once all its days have gone by, it's dropped, and frees its board and its crew.
- A poster can't be reported covered while it has days to run. If it came down early, or never went up after its paste was cleared, report a loss.
- When a crew is cut back, it keeps as many as it can of its jobs after today, and the rest go to other crews that have room on the same days. If there's no way to share them out, the change is refused. Other crews' jobs aren't moved to make room.
- A crew that's cut back keeps today's and overdue jobs, which stay on its list until they're done. No other crew can be given one, though a planner can report it.

### Losses and cancellations
- A poster stops for good on the first day of a loss that touches its days, even a short loss or one in the past. Its cover is brought forward if a crew is free.
- A loss that's dated in the past takes those days off the bill. Withdrawing it doesn't put them back.
- A loss is also made good if it has days on which a poster was booked but didn't go up. That poster keeps its later days.
- A canceled campaign pays for its days up to yesterday, and gets no make-good.

### Outages
- A hidden poster keeps its crews' visits, holds its board and counts for spacing. Crews can paste and cover during an outage.
- A day out counts for nothing in `days_charged`, even in a finished or canceled campaign, and comes off once however many outages it's in. `days_out` counts past and future ones together.
- A booking, a quote or a replacement never takes a day that's in an outage, though its poster may await its cover in one.
- Extra days may run on through an outage, but never end in one. Its days become days out, and add nothing to the way's price or audience. A replacement that stops for an outage can get such days too, even in the make-good that books it, so long as it neither begins nor ends on a day out.
- An outage is made good just as a loss from its first day is, for each campaign that has a sold day in it. A day that a late poster missed isn't sold.
- Withdrawing an outage makes its days count again, unless another has them. Each of its campaigns then gives back make-good days from tomorrow on, whatever they were making up for. Those are a replacement's days, and any after the last for which a poster was first booked.
- Postings give back from the highest number to the lowest, each as many of its last days as it can with no audience missing afterward. So a campaign that's still short gives back nothing, not even days out. A replacement that has given back all its days is dropped. Any other poster that's shortened has its cover brought forward if a crew is free when its turn comes.

### Make-goods
- A way runs for the fewest days that are enough, or else for as many as it can have. Its price is its rate times those days, whoever ends up paying.
- Extra days go only to a poster that still has days to run.
- The ways that are open to a make-good are first those in the district that's short, and then those in any of the campaign's districts. After a loss, it goes through both with replacements that begin no earlier than the loss, and only then with any days.
- After a loss, the *first choice* is the cheapest single way that makes it all up within the budget, and reaches no more than twice the missing audience. There's none for what's left once other ways have been taken, or when a campaign gets another turn because the loss's make-goods have freed a crew.
- If there's no first choice, and whenever a planner asks, ways are taken one at a time, by the lowest price for each missing person. People beyond those still missing count for nothing, so the ways are compared afresh each time. A tie goes to extra days, and then to the larger daily audience. A board that's far too large is still taken when nothing does better.
- A cheap way can use the crew or the spacing that a larger one needed. So if those rules leave a buyer short, the make-good is tried again, and that's kept if it leaves fewer people missing. It then takes the cheapest single way that's enough, whatever its size or price. If there's none, it takes one way from each poster and site in turn, by audience for the money, until the next would be enough, and ends with the cheapest that is.
- Only where a buyer would otherwise be left short, a way may run longer than is enough, by the fewest days that let a crew cover it within the week. Its price includes those days. The whole make-good is then done again with such ways open to those buyers, since one may make the smaller ways needless. If that would leave anyone with more missing, the longer ways get only the room that was left over.
- Where one make-good gives a campaign stretches on one site that run end to end, they're one posting, with one paste and one cover. It takes the place of the first that was taken, and no crew has to be free on the day that they meet. A stretch is also joined to the end of a poster that the campaign already had, unless the site's rate or audience has changed.
- A make-good sells no day more than `grace_days` after the latest day that the campaign could have ended.

### Inventory
- A sightline goes both ways, and doesn't chain. One between boards that rivals already have at the same time is refused, until one of the two posters is covered or dropped.
- Names of sites, districts, roads, brands, categories and crews are 1 to 40 lower-case letters, digits and hyphens.
- The limits are 20,000 sites, 100 sightlines for each, 1,000 crews, and 500 boards and 26 fortnights for a booking. `stagger_days` goes up to 13, `grace_days` to 56, and a budget to 1,000,000,000,000 cents.
