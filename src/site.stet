// A site is one billboard that the agency can sell.

// Names a site, a district, a road, a brand, a category or a crew. There's only one way to spell
// each, so that "Cola" and "cola" can't pass for two categories.
pub type Code = Text where is_code(it), "must be 1 to 40 lower-case letters, digits and hyphens"

fn is_code(text: Str) -> Bool {
  1 <= text.size <= 40 and text.bytes.all(byte => byte is 'a'..='z' | '0'..='9' | '-')
}

pub type Meters = Int where 0 <= it <= 10_000_000

// What a board costs for one day, in cents.
pub type DailyRate = Int where 0 <= it <= 100_000_000

// How many people see a board in one day.
pub type DailyAudience = Int where 1 <= it <= 100_000_000

// `position` is measured along the road, which may run through several districts.
pub data Place { district: Code, road: Code, position: Meters }

// Whether two boards are too close together for one campaign.
pub fn Place.is_near(self, other: Place, spacing: Meters) -> Bool {
  claim result == (@road == other.road and -spacing < @position - other.position < spacing)

  (@position - other.position).abs() < spacing and @road == other.road
}

pub data Site { place: Place, audience: DailyAudience, rate: DailyRate }

expect Code.of("a40-west") is not none
expect Code.of(each("", "A40", "a 40", "é")) is none
