// What the service keeps about programs and their data.
import json { Json }
import ./days { Day, later_of }

// An id that staff choose. Its characters need no escapes in a URL's path, and it has one spelling.
pub type Name = Text
  where is_name(it), "must be 1 to 64 lower-case letters, digits, hyphens or underscores"

fn is_name(text: Str) -> Bool {
  1 <= text.size <= 64 and text.bytes.all(c => c is 'a'..='z' | '0'..='9' | '-' | '_')
}

// The ids that one request or one product lists.
pub type Names = List<Name> where 1 <= it.size <= 1_000

// A length of time, up to a century.
pub type Days = Int where 0 <= it <= 36_525

// The terms that the policy officer gave one team's observing program.
pub data Program {
  team: Name,
  period_days: Days,        // How long access is exclusive once a clock has started.
  series_limit_days: Days,  // How long after its first delivery a series may keep clocks waiting.
}

// The user id that a team signs in with. The prefix keeps it apart from the names of staff.
pub fn team_user(team: Str) -> Text { "team:{team}" }

pub data Observation {
  program: Name,
  series: Name? = none,
  first_attempt: Name? = none,  // For a repeat, the visit that failed first.
  delivered_on: Day? = none,
  times_reprocessed: Size = 0,
  failure: Failure? = none,
  extended_until: Day? = none,
  release: Release? = none,   // It's saved, since it has to stay as it is once it has happened.
  notice_until: Day? = none,  // Only a waiver releases it before this day.
}

// A failed visit is either made again as another observation, or given up.
pub type Failure = repeated_by(Name) | abandoned_on(Day)
pub Failure is Json

// The data is public from the start of the day `on`.
pub data Release { clock_start: Day, on: Day, is_waived: Bool = false }

pub fn Observation.is_public(self, today: Day) -> Bool {
  @release is some(release) and release.on <= today
}

// Whether its group is still waiting for its data.
pub fn Observation.is_awaited(self) -> Bool { @delivered_on is none and @failure is none }

// The day that its group stopped waiting for it. A repeated visit has none, as its repeat counts
// in its place.
pub fn Observation.settled_on(self) -> Day? {
  match @failure {
    none => @delivered_on
    some(:repeated_by(_)) => none
    some(:abandoned_on(day)) => min(day, @delivered_on else day)
  }
}

// Every attempt at a visit goes by the id of the first.
pub fn Observation.visit(self, id: Str) -> Text { @first_attempt else id }

// Names the observations that share a clock: a series, or else a lone visit and its repeats. They
// all belong to one program.
pub type Group = (Text, Text)

pub fn series_group(series: Str) -> Group { ("series", series) }

pub fn Observation.group(self, id: Str) -> Group {
  if @series is some(series) { series_group(series) } else { ("visit", @visit(id)) }
}

// The claims about dates use `group` too, so this says what it has to mean.
pub proof fn who_shares_a_clock(a_id: Name, a: Observation, b_id: Name, b: Observation) {
  claim (a.group(a_id) == b.group(b_id))
    == (a.series == b.series
      and (a.series is not none or (a.first_attempt else a_id) == (b.first_attempt else b_id)))
}

// One version of a product. `sources` are all the observations whose data is in it, in id order.
pub data Product {
  sources: Names,
  recorded_on: Day,
  embargo_until: Day? = none,      // The earliest day for its release, as staff sent it.
  inherited_embargo: Day? = none,  // The last embargo of the versions that it's made from.
}

pub fn Product.last_embargo(self) -> Day? { later_of(@embargo_until, @inherited_embargo) }

// A product's id, and a version that counts from 1.
pub type ProductKey = (Text, Int)

pub type Reason = Text where 1 <= it.char_count() <= 500

// The entry that a correction changed. One that has no value `now` was withdrawn.
pub type Change =
  | delivered_on(was: Day, now: Day?)
  | failure(was: Failure)
  | series(was: Name)
  | extended_until(was: Day, now: Day?)
  | program(was: Name, now: Name)

pub data Correction { observation: Name, change: Change, reason: Reason, by: Text, on: Day }

// An observation's release date before and after a correction.
pub data Effect { was: Day?, now: Day? }
