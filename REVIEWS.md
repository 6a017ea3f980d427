# Reviews

## 2027-01-08, after embargoes (48cac0b)

**No bug found.** Tried on the built server, or in throwaway scenes where the clock or the disk had to change:
- 10,000 random requests against a separately written model, comparing dates, notice, embargoes, `held_by`, waivers' replies, corrections and `/releases`. They agreed throughout.
- Odd dates, misspelled and repeated fields, one list's `from` in another, and a `from` kept for days. Every route as a stranger, a replaced key and each role.
- Retries, a preview and its correction under one key, 16 callers at once, a waiver racing a withdrawal, a kill, a second server on the same data, and data reached through a link, replaced while in use or damaged.
- An embargo at midnight, over a power cut and during an unconfirmed jump.
- The limits, with the longest ids. The slowest job was delivering 10,000 visits that were already linked: 78 s in all, or 8 ms each. With 24,000 products of 1,000 observations, `/releases` and a waiver took 4 to 5 s, as README.md warns.

### Gaps for the owner to decide
None breaks a written rule, but each could hurt a user. All were seen. In 1 to 4, it's 2027-01-08, a is public, and m is made from a with an embargo until 2027-06-01.

1. **Reprocessing without the field releases an embargoed product at once, for good.** `POST /products/m/reprocessing` with only `{"observations": ["a"]}` makes version 2 public while version 1 is still held. The ticket asks for this, but forgetting the field looks just the same. Should dropping a running embargo take an explicit null?
2. **No reply says which versions a product was made from, or which embargo it inherits.** Make n from m, with its own embargo until 2027-02-01. It's due on 2027-06-01, and shows only `"observations": ["a"]`. Staff who replace its embargo with 2027-02-02, using the inputs shown, get a version that's due four months before m. So README.md's advice, to reprocess from the original inputs and then all that was made from the wrong version, needs records that are kept elsewhere. This bears on the open question in NOTES.md.
3. **An embargo that's too early can't be put off.** A later version doesn't hold the wrong one, which becomes public on its day however soon the slip is noticed. Could an embargo be lengthened, as an extension can?
4. **Every team can see an embargoed product.** Another team's `GET /products` shows m's id, its observations and the day of its announcement. Is its existence meant to be secret too?
5. **A wrong link or period releases data at once, with no notice or preview.** With a period of 30 days and a limit of 365, a visit that was delivered 60 days ago and is awaiting its series is due on 2027-12-09. Linking an 800-day-old observation to the series makes it public today, and unlinking doesn't undo that. Setting a period to 0 by mistake does the same to a program's data. Should these give notice, as a correction does?
6. **A clock that's up to 7 days fast ends an embargo early.** A few seconds at 2027-03-08 released a product that was embargoed until then, on 2027-03-01. The 7 days were settled before there were embargoes.
7. **A journal that's cut short after a kill loses its last changes, and the server starts anyway.** An extension until 2028-01-01 was lost, and the data was due on 2027-01-18 again. The store only logs that it removed an incomplete line, since that looks like a crash in mid-write. After a clean stop, it refused a file that was cut short.

These are already settled, and behave as described: a slip within 30 days, or a delivery that's withdrawn and made again, can release data at once; a full disk refuses a failure but doesn't pause the release; and a product never gets a date if its observation fails with no data.
