# Reviews

A later ticket dealt with gaps 1, 2, 5, 8, 9, 10 and 16, as README.md describes. The owner has left the others as built.

## 2027-01-08, after embargoes (48cac0b)

**No bug found.** Tried on the built server, or in throwaway scenes where the clock or the disk had to change:
- 10,000 random requests against a separately written model, comparing dates, notice, embargoes, `held_by`, waivers' replies, corrections and `/releases`. They agreed throughout.
- Odd dates, misspelled and repeated fields, one list's `from` in another, and a `from` kept for days. Every route as a stranger, a replaced key and each role.
- Retries, a preview and its correction under one key, 16 callers at once, a waiver racing a withdrawal, a kill, a second server on the same data, and data reached through a link, replaced while in use or damaged.
- An embargo at midnight, over a power cut and during an unconfirmed jump.
- The limits, with the longest ids. The slowest job was delivering 10,000 visits that were already linked: 78 s in all, or 8 ms each. With 24,000 products of 1,000 observations, `/releases` and a waiver took 4 to 5 s, as README.md warns.

### Gaps for the owner to decide
None breaks a written rule, but each could hurt a user. All were seen. In 1 to 4, it's 2027-01-08, a is public, and m is made from a with an embargo until 2027-06-01.

1. **Reprocessing without the field releases an embargoed product at once, for good.** `POST /products/m/reprocessing` with only `{"observations": ["a"]}` makes version 2 public while version 1 is still held. The ticket asks for this, but forgetting the field looks just the same. Should dropping a running embargo take an explicit null?
2. **No reply says which versions a product was made from, or which embargo it inherits.** Make n from m, with its own embargo until 2027-02-01. It's due on 2027-06-01, and shows only `"observations": ["a"]`. Staff who replace its embargo with 2027-02-02, using the inputs shown, get a version that's due four months before m. So README.md's advice, to reprocess from the original inputs and then all that was made from the wrong version, needs records that are kept elsewhere. This bears on the open question in NOTES.md.
3. **An embargo that's too early can't be put off.** A later version doesn't hold the wrong one, which becomes public on its day however soon the slip is noticed. Could an embargo be lengthened, as an extension can?
4. **Every team can see an embargoed product.** Another team's `GET /products` shows m's id, its observations and the day of its announcement. Is its existence meant to be secret too?
5. **A wrong link or period releases data at once, with no notice or preview.** With a period of 30 days and a limit of 365, a visit that was delivered 60 days ago and is awaiting its series is due on 2027-12-09. Linking an 800-day-old observation to the series makes it public today, and unlinking doesn't undo that. Setting a period to 0 by mistake does the same to a program's data. Should these give notice, as a correction does?
6. **A clock that's up to 7 days fast ends an embargo early.** A few seconds at 2027-03-08 released a product that was embargoed until then, on 2027-03-01. The 7 days were settled before there were embargoes.
7. **A journal that's cut short after a kill loses its last changes, and the server starts anyway.** An extension until 2028-01-01 was lost, and the data was due on 2027-01-18 again. The store only logs that it removed an incomplete line, since that looks like a crash in mid-write. After a clean stop, it refused a file that was cut short.

These are already settled, and behave as described: a slip within 30 days, or a delivery that's withdrawn and made again, can release data at once; a full disk refuses a failure but doesn't pause the release; and a product never gets a date if its observation fails with no data.

## 2027-01-08, a second review of the same code (fa39218)

**No bug found.** This looked where the review above didn't, on the built server or in throwaway scenes:
- Twelve stores of random data, saved by three older builds (8eea293, b65c7d4 and 307bd0e). Each opened with the same replies, and took more changes, corrections and a restart. Those builds all refused a store with an embargo, and left it usable.
- Six writers that retried with their keys through 30 kills and stops. Each of their 3,746 product versions was saved once.
- Odd input versions (huge ids, NULs, extreme numbers), reasons, escaped field names, `through`, paths and token settings.
- 60,000 products of 1,000 observations: 4 GB, a restart in 20 s, and `/releases` in 9 to 10 s. Eight readers at once didn't hold up an extension. Loading 10,000 linked deliveries, newest first, took 87 s.
- Full memory, a team that floods the server with waivers, and a clock that's behind.

### More gaps for the owner to decide
All were seen, and the numbers go on from those above.

8. **A clock that's behind gives no warning, and then costs teams their period and their notice.** On 2027-03-01, set the clock back ten years, and let 20 days pass. `GET /today` still gives 2027-03-01, with `unconfirmed` null. A delivery dated 2027-03-21, the real day, gets 400, and one with no date is saved as 2027-03-01. Withdrawing another observation's extension gives it notice until 2027-03-15. Once the clock is put right and confirmed, both are public, so data with a 10-day period is released on the day it really came. Correcting that delivery before the confirmation gets 503. NOTES.md says that writes go on. Should they wait, as they do when the clock is ahead?
9. **An observation that's recorded under the wrong program belongs to the wrong team for good.** Record red's a under blue's program, and deliver it. No correction takes `program`, and recording it again gets 409 `id_taken`. Red's waiver gets 403, and blue's releases it, even after the policy officer has extended it. Should the program be correctable?
10. **A new store that first starts under a fast clock keeps that date.** Start it once on 2029-03-01, save nothing, and start it again on 2027-03-01. It stays at 2029-03-01, with `unconfirmed` null, and confirming the real day gets 200 and changes nothing. A delivery with a 365-day period is then due on 2030-03-01. README.md says that a new store takes the clock's date, but not to check it before loading data.
11. **A withdrawn failure can't be made again with the same repeat.** Deliver f, record its failure with repeat f2, and withdraw that: f moves from 2028-04-17 to 2028-01-08. Sending the same failure again gets 409 `id_taken`, though README.md says that a withdrawn entry can be made again. It can, with a new id or null, but then f doesn't wait for f2. Linking the two in a series restores the date, but not the failure.
12. **A mistyped repeat goes on holding its series after it's corrected.** Link v and w, deliver v, and record w's failure with repeat `typo`. Withdraw that, record it with w2, and deliver w2. v still waits for `typo`, 100 days longer, until staff unlink that too. The corrections ticket asks for this, but README.md doesn't give that last step.
13. **`?preview=true` in the URL is ignored, and the correction is saved.** Only the body's field counts, and nothing in the reply tells a preview from a saved correction.
14. **When memory is full, the policy officer's larger changes are refused too.** With `STET_MEMORY=256M` and about 1,500 products of 1,000 observations, `/healthz` was 200, but a longer period for 10,000 observations got 507. So did an extension of 1,000 until a restart, though an extension of one went through. Nothing is ever removed, so the cure is more memory.
15. **A caller's 100,001st `Idempotency-Key` gets 429 `too_many`,** as it could when an archive is loaded. Other callers, and writes with no key, still work. This is the server library's limit, and README.md doesn't list it.
16. **Going back to the last build takes a backup even if no embargo was used.** 307bd0e refused a store once this build had recorded one plain product in it. README.md warns only of a store that has an embargo.
