// Rules about the days on which a board is lost or out.
part of rules

pub fn Change.sells_no_lost_day(self) -> Bool {
  avoids_losses = @after.postings.all_new_values(
    @before.postings,
    posting => posting,
    posting => @after.lost_days(posting.site).all(lost => not lost.overlaps(posting.sold)),
  )

  loses_no_sold_day = @after.losses.all_changes(@before.losses, ((site, _), _, new) => {
    lost = new else return true
    on_site = @after.postings.all_with_key(it => it.site, site).values()
    on_site.all(each => not each.sold.overlaps(lost))
  })

  avoids_losses and loses_no_sold_day
}

pub fn Change.sells_around_outages(self) -> Bool {
  @after.postings.all_changes(@before.postings, (_, was, new) => {
    posting = new else return true
    avoids_outages(@after.outage_days(posting.site), was, posting)
  })
}

// Whether the days that a posting has gained keep clear of its site's outages, apart from those
// that extra days run on through. A replacement can get such days in the change that books it.
fn avoids_outages(out: [Span], was: Posting?, new: Posting) -> Bool {
  if was is some(earlier) and earlier.sold.covers(new.sold) { return true }
  out.all(days => {
    if was is none and not new.is_replacement { return not days.overlaps(new.sold) }
    not days.has(new.sold.until - 1) and not (was is none and days.has(new.sold.from))
  })
}

pub fn Change.outage_takes_no_day(self) -> Bool {
  adds_outage = not @after.outages.all_changes(@before.outages, (_, was, _) => was is not none)
  not adds_outage or @after.postings.all_changes(@before.postings, (_, was, new) => {
    (earlier, posting) = (was else return true, new else return true)
    posting.as_of(@today).sold.covers(earlier.as_of(@today).sold)
  })
}

pub fn Change.withdrawal_takes_spare_days(self) -> Bool {
  withdraws_outage = not @after.outages.all_old_rows(@before.outages, _ => false)
  if not withdraws_outage { return true }

  var edited = Map<Text, Campaign>()
  gives_back = @after.postings.all_changes(@before.postings, ((id, _), was, new) => {
    (earlier, posting) = (was else return false, new else return false)
    campaign = @after.campaigns.get(id) else return false
    edited[id] = campaign
    only_gives_back(campaign.terms, earlier, posting, @today)
  })

  gives_back and edited.all((id, campaign) => {
    missing(@after, id, campaign, @today) <= missing(@before, id, campaign, @today)
  })
}

// Whether an edit gains no days, and keeps all those that have begun or were first booked.
fn only_gives_back(terms: Terms, was: Posting, new: Posting, today: Day) -> Bool {
  (had, has) = (was.as_of(today).sold, new.as_of(today).sold)
  had.covers(has)
    and has.from == had.from
    and (has.until == had.until
      or (has.until > today
        and (was.is_replacement or has.until - was.paste.day >= terms.run_days())))
}

fn missing(state: State, id: Str, campaign: Campaign, today: Day) -> Int {
  campaign.audience(state.postings_as_of(id, today), state.outages).missing
}
