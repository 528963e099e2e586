// An outage is a run of days on which a board is hidden while its poster stays up.
import server/store
import ./days { Span }

// By site and id. A site's outages may overlap.
pub type Outages = store.Table<(Text, Text), Span>

pub spec fn is_out(outages: Outages, site: Str, day: Int) -> Bool {
  any id: Text { outages.row((site, id)) is some(out) and out.has(day) }
}

// How many of the days from `from` up to `until` are in none of the site's outages.
pub spec fn clear_between(outages: Outages, site: Str, from: Int, until: Int) -> Int {
  decreases until - from
  claim 0 <= result <= max(until - from, 0)

  if until <= from { return 0 }
  clear_between(outages, site, from, until - 1)
    + if is_out(outages, site, until - 1) { 0 } else { 1 }
}

pub proof fn clear_days_add_up(outages: Outages, site: Str, from: Int, middle: Int, until: Int) {
  require from <= middle <= until
  decreases until - middle
  claim clear_between(outages, site, from, until)
    == clear_between(outages, site, from, middle) + clear_between(outages, site, middle, until)

  if middle < until { clear_days_add_up(outages, site, from, middle, until - 1) }
}

pub fn on_site(outages: Outages, site: Str) -> List<Span> {
  claim every day: Int {
    result.any(out => out.has(day)) == is_out(outages, site, day)
  }

  out = outages.all().under(site).values()
  prove every each in out {
    any key: (Text, Text) { key.0 == site and outages.row(key) == each }
  }

  out
}

pub fn count_clear(outages: Outages, site: Str, days: Span) -> Int {
  claim result == clear_between(outages, site, days.from, days.until)

  // A list of campaigns asks this of every posting, and few sites have any outages.
  if outages.size() == 0 or outages.count_under(site) == 0 { return days.size() }

  out = on_site(outages, site).filter(each => each.overlaps(days))
  if out.is_empty() { return days.size() }

  var count = 0
  for day in days.from..days.until {
    if not out.any(each => each.has(day)) { count += 1 }
  }

  count
}

test "a day comes off once, however many outages it's in, and only for its own site's" {
  var outages: Outages = store.Table()
  for (site, from, until) in [
    ("a", 0, 6),
    ("a", 8, 10),
    ("a", 9, 12),
    ("a", 9, 10),
    ("ab", 0, 99),
  ] {
    outages.put((site, "{from}-{until}"), Span { from, until })
  }

  expect count_clear(outages, "a", Span { from: 5, until: 19 }) == 9
  expect count_clear(outages, "a", Span { from: 9, until: 9 }) == 0
  expect count_clear(outages, "b", Span { from: 5, until: 19 }) == 14
}
