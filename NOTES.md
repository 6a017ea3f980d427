# Notes

## Rules that must always hold
1. A team gets its whole period, and any extension, unless it waives them itself.
2. A clock starts when all the data that it needs is delivered, and a series that never finishes holds it back no longer than the limit.
3. A product's version is never public before its `embargo_until`, or before all its inputs are, including the versions that it's made from, however indirectly.
4. Anything already public stays public, with the same date, whatever is reprocessed, extended, recorded or corrected later.
5. Waiving access releases exactly that team's chosen observations, and the products that were waiting only on them.
6. The observation named as holding a product back is the last of its observations to become public.
7. No delivery more than 30 days old is saved unless its request says that it's backdated.
8. Once the service has a date, that never moves on by more than 7 days at once unless the policy officer confirmed the very day that it moves to.
9. No delivery or correction is saved while the clock is more than 7 days from the service's date.
10. No link, change of terms or correction brings an observation's or a product's release forward to less than 14 days away, and only a waiver releases data before its notice ends.
11. A recorded program, delivery, failure or link changes, or an extension shrinks, only by a correction that's on record. Records never change or go.
12. An embargo changes no observation's dates.
13. Reprocessing that leaves out `embargo_until` never makes a version that's public before the previous version's embargo ends.

## Other rules

### Periods, extensions and waivers
- A new period applies to data that's already delivered, unless it's public.
- Nothing is released in the past. If a delivery that's recorded late means that data is overdue, its release date is the day of that change.
- `POST /extensions` is refused for public data, for a day that isn't in the future, or if it would shorten an earlier one. It may be granted before delivery, and covers only the observations that it lists.
- A team can only waive delivered data, as often as it likes. A waiver is final, overrides an extension, and does nothing to public data.
- If the policy officer gives a program to another team, the right to waive goes with it.

### Series and failures
- A series lies within one program, an observation is in at most one series, and linking one attempt at a visit links them all.
- A new link or repeat recalculates the clocks of all the data that shares them and isn't public. It can stop a running clock, and linking older data brings the limit forward.
- A failure is dated the day it's recorded, and that's when a series stops waiting for an abandoned visit.
- A failed visit may still deliver data, before or after its failure is recorded.
- A repeat counts toward its program's 10,000 observations. In a full program a failed visit can only be abandoned, so the data that shares its clock doesn't wait for a repeat.

### Products
- A product waits for the very observations that it lists, and not their repeats. If one fails with no data, that version never gets a date, and staff reprocess the product with the repeat.
- If several observations are equally late, the one whose id sorts first holds the product back.

### Corrections and notice
- A program's terms are corrected by setting them again.
- A correction's `backdated` is ignored unless it comes with a delivery's date.
- A correction is listed only under the observation that it was sent to, and those whose `release_on` changed. So another attempt that left a series or a program with it, or a visit that got notice but kept its date, doesn't list it.
- `notice_until` is still shown after it has passed, after a waiver and while the delivery is withdrawn. It still holds if that delivery is made again.

### The service's date and the disk
- If the clock is behind the service's date, the date waits for it, and so do releases. A lag of up to 7 days is trusted. Deliveries and notices then count from the service's date, which may be before the real day.
- A store whose clock says 1970-01-01 counts as having no date until it has an observation.
- A new day is saved before it's shown, and a write that beats the midnight job saves it first. If that write is then refused, its reply has an `x-partly-done` header, though only the date has changed.
- On a full disk, new days and the policy officer's changes use the store's reserve, which very many of them can use up. Other writes get 507, though previews work. So data can be released although staff tried to record a failure or a link that would have held it, unless the policy officer extends it.
- If nothing at all can be written, even at startup, reads go by the last date that was saved, and releases wait until the disk works again. After more than 7 days, the date then has to be confirmed.

### Refusals
- While the date is unconfirmed, a write's caller, path and fields' types are checked first. The 503 comes before its other refusals, such as an unknown id, a product with no inputs, an embargo that isn't in the future, or a delivery that's in the future or before 1970.
- A delivery's date is judged last, so an observation that's unknown or already delivered is refused as that.
- An embargo that isn't in the future is refused after the product's id is checked, and before its inputs are. `embargo_running` comes after every other refusal.
- A correction is refused for the first of these: a team as its caller, its body, the wrong staff role for its field, an unconfirmed date, an unknown observation, `nothing_to_correct`, its new date or program, and `already_public`. A new program gets 404 if it's unknown, then 409 `in_series`, and then 409 `program_full` if the visit's attempts don't all fit.

### Retries and pages
- An idempotency key's day goes by the machine's clock, so a jump can cut it short. A retry gets 409 `already_done` if the first reply was over 1 MiB, or held a team's key, which is never sent twice.
- A `from` that isn't a page's `next` gets the first page. A release whose date changes while the pages are read may be listed twice or missed.
