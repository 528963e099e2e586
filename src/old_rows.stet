// Rows as they were saved when each had a copy of its brand's category. That was always the same as
// the one in `State.categories`, so an upgrade loses nothing by dropping it.
import server/store
import ./campaign { Budget, Fortnights, GraceDays, StaggerDays }
import ./days { Day, Span }
import ./posting { Stage, Visit }
import ./selection { Want }
import ./site { Code, DailyAudience, DailyRate, Meters, Place }

pub data BrandV1 { name: Code, category: Code }

pub data TermsV1 {
  brand: BrandV1,
  start: Day,
  fortnights: Fortnights,
  stagger_days: StaggerDays,
  grace_days: GraceDays,
  spacing: Meters,
  budget: Budget,
  wants: List<Want>,
}

pub TermsV1 is store.Row

pub data PostingV1 {
  brand: BrandV1,
  site: Text,
  place: Place,
  audience: DailyAudience,
  rate: DailyRate,
  sold: Span,
  paste: Visit,
  cover: Visit,
  stage: Stage = :booked,
  is_replacement: Bool = false,
} where paste.day <= sold.from and sold.until <= cover.day

pub PostingV1 is store.Row
