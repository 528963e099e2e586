// Values that several modules' tests start from.
import ./days { Day, Span }
import ./posting { Brand, Posting, Visit }
import ./site { Code, Place }

pub fn cola(name: Code) -> Brand { Brand { name, category: "cola" } }

// A posting at 100 cents and 1,000 people a day, which is covered `wait` days after it ends.
pub fn sample_posting(brand: Brand, from: Day, until: Day, wait: Int = 0) -> Posting {
  Posting {
    brand,
    site: "n1",
    place: Place { district: "north", road: "high-street", position: 0 },
    audience: 1_000,
    rate: 100,
    sold: Span { from, until },
    paste: Visit { day: from, crew: "van" },
    cover: Visit { day: until + wait, crew: "van" },
  }
}
