# Notes

## Open questions
- Should a change of terms wait while the date is unconfirmed, as a correction does? For now it goes through, like the policy officer's other changes, and its notice counts from the saved date. So if the clock turns out to be right, confirming it can use up that notice at once.

## Rules that must always hold
1. A team gets its whole period, and any extension, unless it waives them itself.
2. A clock starts when all the data that it needs is delivered, and a series that never finishes holds it back no longer than the limit.
3. A combined product never becomes public before all its inputs do, including a version that's under embargo.
4. Anything already public stays public, with the same date, whatever is reprocessed, extended, recorded or corrected later.
5. Waiving access releases exactly that team's chosen observations, and the products that were waiting only on them.
6. The observation named as holding a product back is the last of its observations to become public.
7. No delivery more than 30 days old is saved unless its request says that it's backdated.
8. Once the service has a date, that never moves on by more than 7 days at once unless the policy officer confirmed the very day that it moves to.
9. No link, change of terms or correction brings an observation's or a product's release forward to less than 14 days away, and only a waiver releases data before its notice ends.
10. A recorded program, delivery, failure or link changes, or an extension shrinks, only by a correction that's on record. Records never change or go.
11. A version is never public before its `embargo_until`.
12. An embargo changes no observation's dates.
13. Reprocessing that leaves out `embargo_until` never makes a version that's public before the previous version's embargo ends.
14. No delivery or correction is saved while the clock is more than 7 days from the service's date.

## Other rules
- The service's date never goes back. If the clock is behind it, the date waits, and so do releases.
- The 7 days count from the last date that was saved, so a disk that can't be written for longer needs a confirmation too.
- While the date is unconfirmed, a write's caller, path and fields' types are checked first. The 503 comes before its other refusals, such as an unknown id, a product with no inputs, an embargo that isn't in the future, or a delivery that's in the future or before 1970.
- A store whose clock says 1970-01-01 counts as having no date until it has an observation.
- A new day is saved before it's shown. A full disk doesn't hold that up while the store's reserve lasts, but if nothing can be written, releases wait until the disk works again. That includes a server that's started on a full disk, which answers reads by the last date that it saved.
- The policy officer's changes may use that reserve too, and very many of them can use it up. Other writes get 507 on a full disk. A preview writes nothing, so it doesn't.
- Releases don't pause while operations can't write. On a full disk, data can be released although staff tried to record a failure or a link that would have held it. The policy officer can still extend it.
- A write that beats the midnight job saves the new day first. If it's then refused, its reply has an `x-partly-done` header, though only the date has changed.
- A new period applies to data that's already delivered, unless it's public. Data that's delivered afterward gets no notice of it.
- Nothing is released in the past. If a delivery that's recorded late means that data is overdue, its release date is the day of that change.
- A program's terms are corrected by setting them again. A waiver is final.
- A correction is refused for the first of these: a team as its caller, its body, the wrong staff role for its field, an unconfirmed date, an unknown observation, `nothing_to_correct`, its new date or program, and `already_public`.
- A correction can't make an entry, so a date for a delivery or an extension that isn't there gets `nothing_to_correct`. `backdated` is ignored unless it comes with a delivery's date.
- A delivery that's withdrawn and then made again gets no new notice. A notice that it already had still holds.
- A correction is listed only under the observation that it was sent to, and those whose `release_on` changed. So another attempt that left a series or a program with it, or a visit that got notice but kept its date, doesn't list it.
- `notice_until` is still shown after it has passed, after a waiver and while the delivery is withdrawn. A date that's brought forward to exactly 14 days away gets no notice.
- A delivery's date is judged last, so an observation that's unknown or already delivered is refused as that.
- A failure is dated the day it's recorded.
- A failed visit may still deliver data, before or after its failure is recorded. A series stops waiting for an abandoned visit on the day it's abandoned, but has no dates before its first delivery.
- A repeat whose failure was withdrawn is a separate visit, so it stays behind when the first one's program is corrected.
- A repeat can't take a program past 10,000 observations. In a full program a failed visit can only be abandoned, so the data that shares its clock doesn't wait for a repeat.
- A series' limit counts from its first delivery. When it runs out, the clocks start, and the team still gets its whole period.
- A series lies within one program, an observation is in at most one series, and linking one attempt at a visit links them all.
- A new link or repeat recalculates the clocks of all the data that shares them and isn't public. It can stop a running clock, and linking older data brings the limit forward.
- `POST /extensions` is refused for public data, for a day that isn't in the future, or if it would shorten an earlier one. It may be granted before delivery, and covers only the observations that it lists.
- A team can only waive delivered data. A waiver overrides an extension, and leaves the rest of a series as it was. Waiving public data does nothing.
- If the policy officer gives a program to another team, the right to waive goes with it.
- A product waits for the very observations that it lists, and not their repeats. If one fails with no data, that version never gets a date, and staff reprocess the product with the repeat.
- Reprocessing a product makes a new version with a date of its own. A public version stays public, and the new one waits for any exclusive data in it.
- A version waits for the embargo of every version that it's made from, however indirectly, even an earlier version of the same product. Replacing a wrong embargo doesn't free what was made from that version, so staff reprocess those products too.
- A waiver doesn't lift an embargo, and its reply leaves out a version that one still holds.
- An embargo that isn't in the future is refused after the product's id is checked, and before its inputs are.
- If several observations are equally late, the one whose id sorts first holds the product back.
- Everyone who is signed in sees the dates of every program, since one team's product can wait on another's observation.
- There's no quota on the archive's size, or on how often a team may send a waiver.
- A key is never sent twice, so a retry of the request that issued it gets 409 `already_done`.
