// An outage is a run of days on which a board is hidden while its poster stays up.
import server/store
import ./days { Span }

// By site and id. A site's outages may overlap.
pub type Outages = store.Table<(Text, Text), Span>

pub fn on_site(outages: Outages, site: Str) -> List<Span> { outages.all().under(site).values() }

// How many of those days are in none of the site's outages.
pub fn count_clear(outages: Outages, site: Str, days: Span) -> Int {
  out = on_site(outages, site).filter(each => each.overlaps(days))
  if out.is_empty() { return days.size() }

  var count = 0
  for day in days.from..days.until {
    if not out.any(each => each.has(day)) { count += 1 }
  }

  count
}

test "a day comes off once, however many outages it's in, and only for its own site's" {
  var outages: Outages = store.Table()
  for (site, from, until) in [
    ("a", 0, 6),
    ("a", 8, 10),
    ("a", 9, 12),
    ("a", 9, 10),
    ("ab", 0, 99),
  ] {
    outages.put((site, "{from}-{until}"), Span { from, until })
  }

  expect count_clear(outages, "a", Span { from: 5, until: 19 }) == 9
  expect count_clear(outages, "a", Span { from: 9, until: 9 }) == 0
  expect count_clear(outages, "b", Span { from: 5, until: 19 }) == 14
}
