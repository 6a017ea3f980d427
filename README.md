# Telescope Data Release Dates

Astronomers get a period of exclusive access to their space telescope observations before everyone may use them. This HTTP service works out when that access ends. Operations staff record what was observed and delivered, a policy officer sets periods and grants extensions, and a team can waive its own access. The service lists the upcoming releases, and names the observation that holds each combined product back.

- An observation's clock starts when its data is delivered. It's public once its program's period and any extension or notice have passed, or when its team waives them.
- Visits that are linked in a series share a clock, and so do a failed visit and its repeats. It starts at the last delivery that they need, or `series_limit_days` after the first if that's sooner. Data that comes later has a clock of its own.
- A product is public when the last of its inputs is, and any embargo has ended.

## An example

Build the server, and start it with a token for each kind of staff. It saves its data in the folder `data`.

```sh
stet build
OPS=$(openssl rand -hex 16) POLICY=$(openssl rand -hex 16)
OPERATIONS_TOKENS=olga:$OPS POLICY_TOKENS=paul:$POLICY tmp/main > server.log 2>&1 &
curl -s -o /dev/null --retry 5 --retry-connrefused 127.0.0.1:8080/healthz
call() { curl -s -H "Authorization: Bearer $1" -X $2 127.0.0.1:8080$3 ${4:+--json "$4"}; echo; }
```

The policy officer gives team red a year of access. Operations link two visits and deliver the first, but the second fails and has to be repeated. Each of these calls replies with what it saved.

```sh
call $POLICY PUT /programs/p1 '{"team": "red", "period_days": 365, "series_limit_days": 180}'
call $OPS POST /observations '{"id": "v1", "program": "p1"}'
call $OPS POST /observations '{"id": "v2", "program": "p1"}'
call $OPS POST /series/s1/observations '{"observations": ["v1", "v2"]}'
call $OPS POST /observations/v1/delivery '{}'
call $OPS POST /observations/v2/failure '{"repeat": "v2b"}'
```

A mosaic that's made from v1 is held back by it, and v1 is waiting for the repeat. If that never comes, both are released after 180 days and a year. These answers are from 2027-01-08, with line breaks added, and your dates will count from the day that you run it.

```sh
call $OPS POST /products '{"id": "mosaic", "observations": ["v1"]}'
```
```json
{"id":"mosaic","version":1,"status":"held","release_on":"2028-07-06",
 "embargo_until":null,"inherited_embargo_until":null,
 "held_by":{"id":"v1","program":"p1","series":"s1","status":"awaiting_series","waiting_for":"v2b",
  "delivered_on":"2027-01-08","times_reprocessed":0,"failure":null,"clock_starts_on":"2027-07-07",
  "extended_until":null,"notice_until":null,"is_waived":false,"release_on":"2028-07-06"},
 "observations":["v1"]}
```

Delivering the repeat starts the clock. Both visits are now due in a year, and the mosaic comes out with v1.

```sh
call $OPS POST /observations/v2b/delivery '{}' > /dev/null
call $OPS GET /releases
```
```json
{"releases":[
 {"observation":{"id":"v1","program":"p1","series":"s1","status":"exclusive","waiting_for":null,
   "delivered_on":"2027-01-08","times_reprocessed":0,"failure":null,"clock_starts_on":"2027-01-08",
   "extended_until":null,"notice_until":null,"is_waived":false,"release_on":"2028-01-08"},
  "products":[{"id":"mosaic","version":1}]},
 {"observation":{"id":"v2b","program":"p1","series":"s1","status":"exclusive","waiting_for":null,
   "delivered_on":"2027-01-08","times_reprocessed":0,"failure":null,"clock_starts_on":"2027-01-08",
   "extended_until":null,"notice_until":null,"is_waived":false,"release_on":"2028-01-08"},
  "products":[]}],
 "next":null}
```

The policy officer issues the team's key, and the team waives v1. That releases v1 and the mosaic at once, and leaves v2b as it was.

```sh
RED=$(call $POLICY POST /teams/red/key | sed 's/.*"key":"\([^"]*\)".*/\1/')
call $RED POST /waivers '{"observations": ["v1"]}'
```
```json
{"observations":["v1"],"products":[{"id":"mosaic","version":1}]}
```

Stop the server with `kill $!`.

## What's proved, and what's only tested

Every rule here goes by the service's date, and by the entries that staff saved. Nothing proves that those are right. The proofs assume that the store works as documented, and a request may still be refused for lack of disk, memory or CPU time.

**These rules are proved for every route and job, and also checked before each change is saved** (src/state/rules.stet).
- A public observation keeps its release date, and a product's version keeps its inputs and its embargo.
- Each new release date is at least a whole period after the delivery, and no earlier than any extension or notice, unless the observation's own team waived it.
- Only a correction changes a recorded program, delivery, failure or link, or shortens an extension. Its record is never changed or removed.
- No correction, link or change of terms brings an observation's release forward to under 14 days away, though a delivery that's withdrawn and then made again can. Only those three give notice, and for 14 days at most.
- The service's date never goes back, or moves ahead of the machine's clock. Once it's set, only the policy officer moves it by more than 7 days. No delivery or correction is saved while the clock is further from it than that.

**The exact dates are proved too, but aren't checked as the server runs** (src/schedule.stet). After each change, every delivered observation that wasn't already public or just waived has the very date that the rules at the top give it, or today's if that has passed. This proof starts from an empty store, so it says nothing of data that an older build saved.

**These are proved of the functions that the routes call.** That each route calls them, with what the request said, is only tested.
- A product is saved with exactly the observations in its inputs, and the embargo that was sent. It's shown as public just when all its inputs are and its embargo has ended. Until its observations are all public, `held_by` names the last of them.
- No correction, link or change of terms brings a product's release forward to under 14 days away.
- Reprocessing that leaves out `embargo_until` never drops the previous version's running embargo. Finding that version is only tested.
- A waiver goes through just when every chosen observation is the team's and has a release date. It releases exactly those, and the products that were waiting only on them, and its reply lists what it released.
- A delivery is saved with the day that was sent, or else today. Neither that day nor a corrected one is in the future, or over 30 days ago unless the request said `backdated`.
- A correction's reply lists exactly the observations whose release dates it changed. Correcting a program moves every attempt at the visit, and changes no other entry.
- A confirmation goes through just when it names the clock's date, and that isn't over 7 days behind.

**These are only tested:**
- Sign-in and the roles work, and a team's key stays secret.
- Other valid requests are saved as they were sent, and the other refusals and limits apply.
- Dates are read and written correctly, and the service's date moves on when it should.
- `/releases`, previews, a series' exact dates, the pages of lists and the rest of each reply are right.
- An older store opens, and a full disk or an unconfirmed date holds up only what it should.

`stet prove --list-claims` lists every claim. `stet test --scripts` compares the server with a plain day-by-day model over more than 200 histories, tries races, crashes and disk faults, and takes the built server to its limits. slow/attempts.sh tries 10,000 attempts at one visit.

## Reference

### Routes

| Who | Route | Body or reply |
|-|-|-|
| Policy officer | `PUT /programs/:id` | `team`, `period_days`, `series_limit_days` |
| | `POST /extensions` | `observations`, and `until`, the earliest day for their release |
| | `POST /teams/:id/key` | Replies once with the team's `key`, which replaces its last |
| | `POST /today` | `today`, the clock's date, to confirm a jump. Replies as `GET /today` does |
| Operations | `POST /observations` | `id`, `program` |
| | `POST /observations/:id/delivery` | `on`, which defaults to today, and `"backdated": true` if that's over 30 days ago |
| | `POST /observations/:id/failure` | `repeat`: the id for a new attempt, or null to abandon the visit |
| | `POST /observations/:id/reprocessing` | No body. No date changes |
| | `POST /series/:id/observations` | `observations` to link, in a new or an existing series |
| | `POST /products` | `id`, and `observations`, `products` (each an `id` and a `version`) or both. It may have an `embargo_until` (see Embargoes) |
| | `POST /products/:id/reprocessing` | All the `observations` and `products` of its next version, and any `embargo_until`. Each version has its own date |
| Either | `POST /observations/:id/corrections` | `reason`, and the entry to put right (see Corrections) |
| A team | `POST /waivers` | `observations`. Replies with the `observations` and `products` that became public |
| Any of them | `GET /releases` | Upcoming releases, soonest first, each an `observation` and the `products` that it frees. `?through=DATE` ends the list |
| | `GET /products`, `/products/:id` | Versions, each with `status` (`held` or `public`), `release_on`, `embargo_until`, `inherited_embargo_until` and `held_by` |
| | `GET /observations/:id` | Its dates, and a `status`: `no_data`, `awaiting_series`, `exclusive` or `public` |
| | `GET /observations/:id/corrections` | The `corrections` that were made to it or moved it, oldest first |
| | `GET /series/:id` | Its dates, and the visits that it's `waiting_for` |
| | `GET /programs/:id` | Its terms |
| | `GET /today` | `today`, the service's date, and `unconfirmed`, which is null unless the clock has jumped |
| Anyone | `GET /healthz` | |

Dates are UTC days, such as `2027-03-01`, and data is public from the start of `release_on`. For an observation that's `awaiting_series`, that's the date it gets if the series never finishes. A product has no date while one of its inputs has no data.

Lists take `?limit=` (50, up to 200) and `?from=`, which is the last page's `next`.

A refused request changes nothing, and gets an `error` code, a `message`, and usually the `id` or `field` at fault. A write with an `Idempotency-Key` header is safe to retry for a day, and the retry gets the first reply. A caller may have 100,000 such keys, and the next gets 429 `too_many`.

### Embargoes

A version's `embargo_until` is the earliest day for its release, even if its observations are waived. It has to be after today, or null for no embargo. Once the observations are all public, `held_by` is null, though the version may still be `held`.

- An embargo doesn't hide a product. Everyone who is signed in sees every program's dates, so every team can see an embargoed product.
- A version also waits for the embargoes of the versions that it's made from, however indirectly. It shows the latest as `inherited_embargo_until`, and shows both fields even after their days. The input versions themselves aren't shown, so keep your own record of them.
- Reprocessing doesn't copy an embargo. While the latest version is under one, its own or inherited, send `embargo_until` as a date or null, unless the new version inherits one that's at least as late. Leaving it out then gets 409 `embargo_running`. Anywhere else, leaving it out is the same as null.
- An embargo can't be changed. To replace a wrong one, reprocess the product from its original inputs, and then anything that was made from the wrong version. That version keeps its date, even if it's too early.
- `/releases` lists only observations, so look in `GET /products` for a version that's due later than all of its own.

### Corrections

    call $OPS POST /observations/v2b/corrections '{"reason": "wrong visit", "delivered_on": null}'

After the example above, that replies with this record:

    {"observation":"v2b","field":"delivered_on","was":"2027-01-08","now":null,
     "reason":"wrong visit","by":"olga","on":"2027-01-08",
     "moved":[{"id":"v2b","was":"2028-01-08","now":null}]}

`moved` has each observation whose `release_on` changed. In an observation's own list of corrections, it has only that one. Add `"preview": true` to get the same reply and save nothing. **`preview` counts only in the body,** so a correction with `?preview=true` in its URL is saved.

A correction has a `reason` of 1 to 500 characters, and exactly one of these:

| Field | Who | Value |
|-|-|-|
| `delivered_on` | Operations | A date, which is checked as a delivery's is, including `backdated`. Null withdraws the delivery and its reprocessing |
| `failure` | Operations | Null withdraws it. Any repeat, with its later attempts, becomes a separate visit in the same series |
| `series` | Operations | Null unlinks every attempt at the visit. A series that's left empty is unknown, and its id is free |
| `extended_until` | Policy officer | Any future date, or null to withdraw the extension |
| `program` | Policy officer | Another program, once the visit is unlinked, and not null. Every attempt at the visit moves, with its other entries. It then follows that program's terms, and belongs to its team |

An entry that isn't there, or already has that value, gets 409 `nothing_to_correct`. A withdrawn one can be made again by its usual route, though a failure's repeat needs a new id. Public data keeps its dates, and gets 409 `already_public` if its delivery would be withdrawn or dated after its release, or its extension corrected. Everything else is dated again by the usual rules, with notice.

**Correct a wrong delivery date directly,** by sending the right one as `delivered_on`. Don't withdraw the delivery and make it again: that gives no new notice, so it can release data at once.

If a repeat's id was mistyped, withdraw the failure and unlink that repeat as well, or its series goes on waiting for it.

### Notice

If a correction, a link or a change of a program's terms would bring a release forward to under 14 days away, it comes in 14 days instead, or stays if it was already sooner. The observation shows that day as `notice_until`, and only its team's waiver releases it before then. Only a correction makes a record.

A delivery gives no notice, so a backdated one can release the rest of its series at once.

### Wrong dates

A release can't be taken back, so a date that's far from the service's has to be vouched for.

**A delivery** that's dated more than 30 days before the service's date gets 409 `old_delivery`, unless it's `backdated`, as when old records are loaded. A date in the future or before 1970 always gets 400. A slip within the 30 days is still trusted, and can release data early.

**The machine's clock** is unconfirmed while it's more than 7 days from the service's date, even after a long stop. `GET /today` then shows its date as `unconfirmed`. Monitor that field, since `/healthz` stays at 200. Writes by operations and teams, and the policy officer's corrections, get 503 `date_unconfirmed`. Reads and the policy officer's other changes go by the saved date, so a period can still be lengthened.
- If the clock is wrong, put it right. The service goes on by itself once it's within 7 days.
- If it's ahead and right, the policy officer sends its date to `POST /today`, which releases all that has come due. Any other date gets 409 `wrong_date`. The notice for new terms counts from the saved date, so **confirming can use up their notice.** Read `/releases?through=` with the clock's date beforehand.
- If it's behind, every date gets 409 `wrong_date`. The service's date never goes back, so a store whose own date is far ahead needs an earlier backup or a fresh start.

A clock that slips ahead by up to 7 days at a time is trusted. It can end a period, a notice or an embargo early, and what it releases stays public.

### Running a server

`OPERATIONS_TOKENS` and `POLICY_TOKENS` are each a comma-separated list of `name:token`. The server listens on `HOST` and `PORT` (127.0.0.1:8080), and saves its data in the folder `DATA` (data).

- A new store takes whatever date the clock has, so check `GET /today` before loading it.
- A store that an older build saved opens with the same dates. Going back to an older build needs a backup, so make one before upgrading.
- If the store's journal is cut short after a kill, the server still starts, and the last changes are lost.
- All the data is kept in memory for good, including a row for each observation that a correction moved. When memory is full, writes get 507, and so do the policy officer's larger changes. The cure is more memory.

### Limits

Ids are 1 to 64 of `a-z`, `0-9`, `-` and `_`. A period or a limit is 0 to 36,525 days. A program may have 10,000 observations, a link, an extension or a waiver may list 1,000, a product may be made from 1,000 in all, and an observation may be in 1,000 product versions. A write that needs over 5 s of CPU gets 422, and has to be sent in parts.

Nothing limits the archive's total size. With 24,000 products of 1,000 observations each, a page of `/releases` takes 4 to 7 s, and a waiver that touches them all holds up other writes for 5 s and then gets 422.
