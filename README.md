# Billboards by the Fortnight

This is an HTTP service for a media agency that sells space on billboards. A planner asks for a number of boards in each district, with dates and a budget that the buyer has approved. The service picks well-spaced boards with large audiences, keeps competing brands out of each other's sight, and books crews to put each poster up and to cover it afterward. If a board is lost or hidden, it finds other boards or extra days to make up the audience.

This page says how to run it and how far to trust it. NOTES.md has the finer rules.

## The words that it uses

| Word | Meaning |
|-|-|
| Site, board | A site is one billboard. It has a place on a road in a district, a daily audience, and a daily rate in cents. |
| Sightline | A sightline records that two boards can be seen together. |
| Rivals | Rivals are different brands in one category, such as two colas. |
| Campaign | A campaign is what one booking makes: a set of boards for one brand, for a whole number of fortnights. Its *terms* are what the planner asked for. |
| Posting | A posting is one campaign's poster on one board. Its *sold days* are those that the buyer gets. |
| Paste, cover | A crew *pastes* a poster to put it up, and *covers* it once its days are over. Each of those is one *job*. A poster that will never go up is *dropped*. |
| Spacing | The spacing is the least distance along a road between two of a campaign's boards. |
| Stagger | The stagger is how many days after a campaign's start a poster may go up, so that the crews needn't paste them all at once. |
| Loss | A loss takes a site off sale, for a while or for good. The poster that was on it is gone. |
| Outage | In an outage a board is hidden, as by scaffolding, while its poster stays up. A sold day in an outage is a *day out*, which costs nothing and reaches nobody. |
| Audience | An audience counts a person once for each day and board. A campaign is *promised* one when it's booked. What it's now *expected* to reach can be less, and the rest is *missing*. |
| Make-good | A make-good makes up a campaign's missing audience. The agency *waives* whatever that costs over the budget, and the bill shows how much. |
| Way | A way is one step of a make-good. It's either extra days on one of the campaign's posters, or one stretch of days on a *replacement* site. |
| Grace | The days of grace are how much longer than was booked a campaign may run, for a make-good. |
| Correction | A correction moves a brand to another category. |

## Running it

Build the server and start it:

```sh
stet build
ADMIN_NAME=boss ADMIN_PASSWORD='a long password' TIME_ZONE=Europe/London tmp/main
```

It listens on 127.0.0.1:8080, which `HOST` and `PORT` can change. It keeps its data in the folder data/, or the one that `DATA` names. The two `ADMIN_` settings add the first manager. `TIME_ZONE` says when a day begins, and is UTC if it isn't set.

### Booking a campaign

Run the rest in a second terminal, with Python 3 and curl 7.82 or later. First sign in, and add two sites, a brand and a crew. Each of those calls prints what it saved.

```sh
field() { python3 -c "import json, sys; print(json.load(sys.stdin)['$1'])"; }
login=$(curl -s 127.0.0.1:8080/login --json '{"name": "boss", "password": "a long password"}')
token=$(echo "$login" | field token) me=$(echo "$login" | field id)
api() { curl -s -X "$1" "127.0.0.1:8080$2" -H "Authorization: Bearer $token" ${3:+--json} ${3:+"$3"}; echo; }

api PUT /sites/n1 '{"district": "north", "road": "a1", "position_m": 0, "daily_audience": 9000, "daily_rate_cents": 2500}'
api PUT /sites/n2 '{"district": "north", "road": "a1", "position_m": 800, "daily_audience": 7000, "daily_rate_cents": 2000}'
api PUT /brands/fizz '{"category": "cola"}'
api PUT /crews/van '{"foreman": "'$me'", "districts": ["north"], "jobs_per_day": 8}'
```

Then ask for one board for a fortnight. The manager stands in as the buyer here, and as the crew's foreman above.

```sh
booking=$(api POST /campaigns '{"brand": "fizz", "buyer": "'$me'", "start": "2040-03-05", "fortnights": 1,
  "budget_cents": 40000, "districts": [{"district": "north", "boards": 1}]}')
echo "$booking"
```

The campaign gets n1, which has the larger audience. This is the reply, with some of its fields left out:

```json
{"brand": "fizz", "price_cents": 35000, "waived_cents": 0, "charged_cents": 0,
 "audience": {"promised": 126000, "expected": 126000, "missing": 0},
 "postings": [{"number": 1, "site": "n1", "first_day": "2040-03-05", "last_day": "2040-03-18",
               "paste": {"date": "2040-03-05", "crew": "van"}, "cover": {"date": "2040-03-19", "crew": "van"}}]}
```

### Losing a site

Now report that n1 is lost for good from 12 March, and look at the campaign again.

```sh
api POST /sites/n1/losses '{"first_day": "2040-03-12"}'
api GET "/campaigns/$(echo "$booking" | field id)"
```

The first call prints the loss, and the totals of each campaign that it affects. The second shows that n1 now stops on 11 March, and that nine days on n2 make up for the seven that were lost:

```json
{"price_cents": 35500, "audience": {"promised": 126000, "expected": 126000, "missing": 0},
 "postings": [{"number": 1, "site": "n1", "is_replacement": false, "first_day": "2040-03-05", "last_day": "2040-03-11"},
              {"number": 2, "site": "n2", "is_replacement": true, "first_day": "2040-03-12", "last_day": "2040-03-20"}]}
```

## Routes

Each account has one of three roles. A **manager** can use every route, and a **planner** can use all but the manager's. A **partner** is a buyer or a crew's foreman, and sees only their own campaigns and jobs. A field that's shown with `=` may be left out, and then has that value.

| Who | Route | What it does | Body |
|-|-|-|-|
| Manager | `POST /people` | Adds an account. | `name`, `password`, `role` (partner, planner or manager) |
| | `DELETE /people/:id` | Shuts an account out. | |
| | `PUT /sites/:id` | Adds or changes a site. New figures apply only to later postings, and a site can't move while it has bookings. | `district`, `road`, `position_m`, `daily_audience`, `daily_rate_cents` |
| | `PUT`, `DELETE /sites/:id/sightlines/:other` | Adds or removes a sightline. | |
| | `PUT /brands/:id` | Adds a brand, or corrects its category in all its campaigns. | `category` |
| | `PUT /crews/:id` | Adds or changes a crew. | `foreman`, `districts`, `jobs_per_day`, `weekdays` = mon to fri, `days_off` = [] |
| Planner | `GET /people`, `/sites`, `/brands`, `/crews`, `/losses`, `/outages` | Lists them. | |
| | `POST /campaigns` | Books a campaign. | `brand`, `buyer`, `start`, `fortnights`, `budget_cents`, `districts` (each a `district` and its `boards`), `spacing_m` = 300, `stagger_days` = 3, `grace_days` = 14 |
| | `POST /quotes` | Shows what a booking would get. Nothing is held or saved, not even the reply's `id`. | The same as for a campaign |
| | `POST /campaigns/:id/cancel` | Cancels a campaign. | |
| | `POST /campaigns/:id/make-good` | Tries to make up whatever audience is missing. | |
| | `PUT /campaigns/:id/buyer` | Hands a campaign to another buyer. | `buyer` |
| | `POST /sites/:id/losses` | Reports a loss, and makes good each campaign that it affects. | `first_day`, `last_day` = for good |
| | `DELETE /sites/:id/losses/:loss` | Puts the site back on sale. | |
| | `POST /sites/:id/outages` | Reports an outage, and makes good each campaign that has a sold day in it. | `first_day`, `last_day` |
| | `DELETE /sites/:id/outages/:outage` | Withdraws an outage. Its campaigns give back the make-good days that they no longer need. | |
| Buyer | `GET /campaigns`, `/campaigns/:id` | Shows the bill and the audience, and for one campaign its postings too. | |
| Foreman | `GET /crews/:id/jobs?date=` | Lists a day's jobs. Without a date, it lists today's and the overdue ones. | |
| | `POST /campaigns/:id/postings/:number/paste` | Clears a paste. Send it **before** pasting, and paste only on a 204. | |
| | `POST /campaigns/:id/postings/:number/cover` | Reports a cover. Send it **after** covering. | |
| Signed in | `POST /password` | Changes the caller's password. | `password`, `new_password` |
| | `POST /logout` | Signs out. | |
| Anyone | `POST /login` | Signs in, and returns a `token`. | `name`, `password` |
| | `GET /healthz` | Says whether the server is up. | |

A `buyer` or a `foreman` is an id from /people. A list takes `?limit=`, from 1 to 500, and `?from=`, which is the `next` of the page before. To retry a write safely, send it with an `idempotency-key` header.

A booking that can't be filled books nothing, and gets 409 with `too_few_sites`, `no_crew`, `over_budget` or `too_late`. An `over_budget` has the `price_cents` that would book it. A correction that would put rivals in sight of each other gets 409 `rivals_in_sight`, with the brand's `site` and the `rival_site`, until one of those posters is covered or dropped.

## What the searches may miss

- **A large request that could be filled may be refused.** A *small request* is for up to three boards in one district, among up to eight free sites. Every choice of sites, days and crews is tried for it, so it's refused only if none fills it within the budget. For any other, boards are chosen before their crews, each takes the earliest days that it can, and those that got a crew are kept while the rest are chosen again. So one board can take the last visit, or the room along a road, that another needed.
- **A large request needn't get the very best set,** when money is tight or crews are few. If the boards with the largest audience can't all have crews, it may get the cheapest ones instead. The price that `over_budget` names always books the request, but a cheaper set may have been missed.
- **Districts choose one after another, and don't go back.** Two or three are tried in every order. More are tried by name from either end, and then up to twice more with one that fell short going first. So at a border, or over a shared crew or a tight budget, a request can miss a set in which every district gives up its own best, and is refused if that's the only kind. The order in which the districts are listed makes no difference.
- **A make-good needn't find the very cheapest set of ways.** It takes extra days and replacements one at a time, by the lowest price for each missing person. If that leaves the buyer short, it makes one more attempt with the larger boards, and then lets ways run longer to reach a crew, but it doesn't try every combination.
- **There's no limit on how many replacements a campaign gets.** One large board can be replaced by thousands of small ones.

## Known limits

- **A loss or an outage can get 413, and then isn't recorded,** in a campaign with hundreds of districts that each have hundreds of crews. That was seen with 200 districts and 1,000 crews that each had 400 days off.
- **A very large booking can take dearer boards when cheaper ones with the same audience are free.** A quote for 500 boards for a year cost 0.6% more than it had to.
- **A loss can get 500, and then isn't recorded, at the largest figures that a site may have.** That was seen with daily audiences of 100,000,000, and a replacement that cost 100,000,000 cents a day.
- **Cutting back a very busy crew can run out of time.** With 78,000 postings on one crew, it took 18 s with 10 sightlines for each site, and got 422 `over_cpu` with 40.
- **A shut-out foreman's crew still gets jobs,** and can't be changed without naming another foreman. An account can't be let back in, and its name can't be used again.

## Speed

Other writes wait while one is being worked out. A request that needs over 25 s gets 422 `over_cpu`, and saves nothing. The table gives the longest time that was measured for each request, with 20,000 sites. A busy machine can take three times as long.

| Request | Size | Time | Script |
|-|-|-|-|
| A booking of 500 boards | 156,000 postings | 1 s | test/largest.py, at its larger setting |
| A quote for 500 boards, in one district or two | 156,000 postings, and 100 sightlines for each site | 2 s | slow/big_quote.py |
| A loss that hits a year of campaigns | 156,000 postings | 2 s | test/largest.py, at its larger setting |
| The same, when each campaign has to try every site | 14 sightlines for each site | 3 s | slow/big_loss.py |
| | 100 sightlines for each site | 14 s | |
| A make-good that ends with 19,999 replacements | 20 crews | 8 s | test/many_replacements.py |
| Withdrawing an outage that had 19,999 replacements | 20 crews | 2 s | test/many_replacements.py |
| A correction | 520,000 postings | 2 s | slow/big_correction.py |
| | 156,000 postings, and 100 sightlines for each site | 1 s | |

An outage takes about as long as a loss. A make-good can take up to three times as long if it needs a *longer way*, which runs for more days than are enough so that a crew can cover it.

A loss can run out of time if thousands of free sites are in sight of rivals, and can then be reported a few months at a time. It can also run out if it takes many thousands of replacements and fills up hundreds of crews, or takes two stretches on each of 10,000 sites.

## How far to trust it

The service knows what's on a board only from the crews' reports, and all of this rests on those. The proofs also trust the store and the machine's clock. They say what each change keeps true, so they don't vouch for rows that another version saved.

### Proved for every route

These hold for any route that's added later too.
- Two rivals' posters are never up on boards that are recorded as in sight of each other, and two posters are never up on one board. A poster counts until it's covered, however late that is, and rivals are told by the categories that their brands have now.
- A poster that's up stays up until it's covered. A paste or a cover is dated the day that it's reported, and is never a side effect of another change. Those dates never change.
- A posting is never removed. Its brand, site, rate and daily audience never change.
- A campaign's budget and other terms never change. Its brand always has just one category.
- At the moment that a category is corrected, nobody's boards, days, bill or audience change. It can still cost a buyer days afterward, if their paste has to wait for a new rival's overdue poster to be covered.
- Every posting, including a replacement, is of its campaign's brand, and is recorded as in one of its districts. No day is sold that has already begun, or is before the campaign's start or after its days of grace.
- A canceled campaign has no days from the day that it's canceled, and never gains any. It stays canceled. Its posters stay up until they're covered.
- The promised audience never changes, and a poster that's pasted late or dropped gives up the days that it missed.

### Proved of what a buyer is shown

This covers a campaign's totals, and who can read them. The sites, dates and stages that are listed for its postings are only tested. So are the campaign that a write shows in its reply, and that the routes pass on the right caller and date and send the result as JSON.
- A posting is charged its rate for each of its sold days that's over, if its poster was up and the day is in no outage, and for no other day. The bill is the sum of those charges, or the budget if that's less. The price never goes over the budget either. That a loss or a cancellation leaves the earlier days sold, and so on the bill, is only tested.
- The promised audience is a whole run on the boards that were first booked. The expected audience and the price count only the sold days on which a poster was up or still can be, and that are in no outage. Unless the campaign is canceled, any shortfall is shown as missing.
- A buyer's list has only their own campaigns, and they can open each of their own. Asking for someone else's gets just the refusal that it would if there were no campaigns.

### Checked on every change

A change that would break any of these is refused, and nothing is saved. So if a search makes a mistake, a valid request can get 500.
- Bookings don't overlap on a board, and rivals aren't booked in sight of each other, counting the days until their covers. That holds after a correction too.
- A lost day isn't sold, and a campaign's boards are spaced as was asked.
- A booking has no day in an outage. A replacement doesn't begin or end in one, and extra days don't end in one.
- Reporting an outage takes no sold day. Withdrawing one books nothing, takes no day that has begun or that was first booked, and leaves no campaign that gives days back with more audience missing.
- A new campaign has all its boards, for whole fortnights, within its budget.
- A new posting has its site's district, position, rate and audience, and a booked site doesn't move.
- A job goes only to a crew that serves the district and has room that day. A crew can't be cut back below its jobs from tomorrow on.

### Only tested

Nothing proves these. The tests try them on examples, and on cases that are drawn at random.
- A valid booking, paste or cover is accepted, and a booking has the terms that were sent.
- The choice of boards, and of a replacement's days, is good. A crew that's cut back hands over its jobs whenever others have room. Each of those is compared with trying every choice, on small cases.
- A small request gets its best set, and is refused only if it has none. Two districts do at least as well as with either going first. Both are compared with trying every site, day and crew.
- The price that a refusal names books the request. The order of a request's districts changes nothing, before or after losses.
- A make-good takes the ways that NOTES.md describes, and a longer way only when it may. It's compared with a slow version that finds every way afresh, on small agencies, after losses and outages. It doesn't leave a buyer short when one way in their district, from the loss on, would make it all up. A loss that hits several campaigns is accepted.
- A lost audience is made up whenever there's room, however late the loss is reported, and stretches that run end to end are joined. A simulated agency with two districts goes through losses, outages, cancellations, holidays and late crews. It checks every bill and audience against its own record of the boards, and looks for a free run of any length whenever any audience is still missing.
- An outage names the right campaigns, and `days_out` is right. A withdrawal gives back all that it can, from the highest-numbered posting down, and frees the crews.
- A correction is refused only when it would put rivals in sight, and later bookings and make-goods aren't held back by the old category. The simulated agency corrects its brands too.
- A buyer's list leaves none of their own campaigns out, and nothing else, such as its cursor, gives another's away. The server is played with and without the other's campaign, and an outsider's replies are compared.
- Only a crew's foreman or a planner can see or report its jobs, and a planner can't use a manager's routes.
- A crash or a retry neither loses nor doubles a booking.

`stet prove --thorough` checks the proofs, and `stet test --thorough --scripts` runs the tests. The scripts in slow/ take minutes, and each says how to run it.
