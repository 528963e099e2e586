// What `State.rules` tests, with a method of Change for each rule and a part for each subject.
// These only look at the data, and share no code with the searches, so that a mistake there is
// refused here.
part brands, campaigns, crews, outages, posters, sites

import /src/campaign { Campaign, Terms }
import /src/days { Day, Span }
import /src/posting { Posting, Visit }
import /src/site { Code, Site }
import /src/state { PostingKey, State }

pub data Change { before: read State, after: read State, today: Day }
