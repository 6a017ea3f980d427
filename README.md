# Telescope Data Release Dates

An HTTP service that works out when astronomers' exclusive access to their observations ends.

- An observation's clock starts when its data is delivered. It's public once its program's period and any extension or notice have passed, or when its team waives them.
- Visits that are linked in a series share a clock, and so do a failed visit and its repeats. It starts at the last delivery that they need, or `series_limit_days` after the first if that's sooner. Data that comes later has a clock of its own.
- A product is public when the last of its inputs is, and any embargo has ended.

## Running it

    stet build
    export OPS=$(openssl rand -hex 16) POLICY=$(openssl rand -hex 16)
    OPERATIONS_TOKENS=olga:$OPS POLICY_TOKENS=paul:$POLICY tmp/main &

Each of the two settings is a comma-separated list of `name:token`. The server listens on `HOST` and `PORT` (127.0.0.1:8080), and saves its data in the folder `DATA` (data).

    call() { curl -s -H "Authorization: Bearer $1" -X $2 127.0.0.1:8080$3 ${4:+--json "$4"}; echo; }
    call $POLICY PUT /programs/p1 '{"team": "red", "period_days": 365, "series_limit_days": 180}'
    call $OPS POST /observations '{"id": "v1", "program": "p1"}'
    call $OPS POST /observations '{"id": "v2", "program": "p1"}'
    call $OPS POST /series/s1/observations '{"observations": ["v1", "v2"]}'
    call $OPS POST /observations/v1/delivery '{}'
    call $OPS POST /observations/v2/failure '{"repeat": "v2b"}'
    call $OPS POST /products '{"id": "mosaic", "observations": ["v1"]}'  # held by v1, waiting for v2b
    call $OPS GET /releases
    RED=$(call $POLICY POST /teams/red/key | sed 's/.*"key":"\([^"]*\)".*/\1/')
    call $RED POST /waivers '{"observations": ["v1"]}'  # releases v1 and the mosaic

A store that an older build saved opens with the same dates. **Going back to any older build needs a backup,** so make one before upgrading.

## Routes

| Who | Route | Body or reply |
|-|-|-|
| Policy officer | `PUT /programs/:id` | `team`, `period_days`, `series_limit_days` |
| | `POST /extensions` | `observations`, and `until`, the earliest day for their release |
| | `POST /teams/:id/key` | Replies once with the team's `key`, which replaces its last |
| | `POST /today` | `today`, the clock's date, to confirm a jump. Replies as `GET /today` does |
| Operations | `POST /observations` | `id`, `program` |
| | `POST /observations/:id/delivery` | `on`, which defaults to today, and `"backdated": true` if that's over 30 days ago |
| | `POST /observations/:id/failure` | `repeat`: the id for a new attempt, or null to abandon the visit |
| | `POST /observations/:id/reprocessing` | No body. No date changes |
| | `POST /series/:id/observations` | `observations` to link, in a new or an existing series |
| | `POST /products` | `id`, and `observations`, `products` (each an `id` and a `version`) or both. It may have an `embargo_until` (see Embargoes) |
| | `POST /products/:id/reprocessing` | All the `observations` and `products` of its next version, and any `embargo_until` |
| Either | `POST /observations/:id/corrections` | `reason`, and the entry to put right (see Corrections) |
| A team | `POST /waivers` | `observations`. Replies with the `observations` and `products` that became public |
| Any of them | `GET /releases` | Upcoming releases, soonest first, each an `observation` and the `products` that it frees. `?through=DATE` ends the list |
| | `GET /products`, `/products/:id` | Versions, each with `status` (`held` or `public`), `release_on`, `embargo_until`, `inherited_embargo_until` and `held_by` |
| | `GET /observations/:id` | Its dates, and a `status`: `no_data`, `awaiting_series`, `exclusive` or `public` |
| | `GET /observations/:id/corrections` | The `corrections` that were made to it or moved it, oldest first |
| | `GET /series/:id` | Its dates, and the visits that it's `waiting_for` |
| | `GET /programs/:id` | Its terms |
| | `GET /today` | `today`, the service's date, and `unconfirmed`, which is null unless the clock has jumped |
| Anyone | `GET /healthz` | |

Dates are UTC days, such as `2027-03-01`, and data is public from the start of `release_on`. For an observation that's `awaiting_series`, that's the date it gets if the series never finishes. A product has no date while one of its inputs has no data.

Lists take `?limit=` (50, up to 200) and `?from=`, which is the last page's `next`. Any other `from` gets the first page. A release whose date changes while you read the pages may be listed twice or missed.

A refused request changes nothing, and gets an `error` code, a `message`, and usually the `id` or `field` at fault. A write with an `Idempotency-Key` header is safe to retry for a day by the machine's clock, so a jump can cut that short. The retry gets the first reply, or 409 `already_done` if that was over 1 MiB.

Ids are 1 to 64 of `a-z`, `0-9`, `-` and `_`. A period or a limit is 0 to 36,525 days. A program may have 10,000 observations, a link, an extension or a waiver may list 1,000, a product may be made from 1,000 in all, and an observation may be in 1,000 product versions. A write that needs over 5 s of CPU gets 422, and has to be sent in parts.

Nothing limits the archive's total size. A waiver and `/releases` read every input of each product that they touch, so they take seconds once that's millions of inputs. With 24,000 products of 1,000 observations each, a page of `/releases` takes 4 to 7 s. A waiver that touches them all keeps other writes waiting for 5 s and then gets 422, but works in parts.

## Embargoes

    call $OPS POST /products '{"id": "catalog", "observations": ["v1"], "embargo_until": "2040-03-20"}'

`embargo_until` is the earliest day for that version's release. It has to be after today, or the request gets 400. Null means that the version has no embargo of its own.

- The version is `held` until that day at least, even if its observations are waived. Their own dates don't change. Once they're all public, `held_by` is null, though the version may still be `held`.
- Each version shows the `embargo_until` that it was sent with, even after that day. It can't be changed, and reprocessing doesn't copy it.
- While the latest version is under embargo, its own or inherited, reprocessing has to send `embargo_until`, as a date or null, unless the new version inherits one that's at least as late. Leaving it out gets 409 `embargo_running`, after every other refusal. Anywhere else, leaving it out is the same as null.
- A version that's made from an embargoed version waits for it, as for any input. Its `inherited_embargo_until` is the latest embargo of the versions that it's made from, however indirectly, even after that day. It's null if they have none.
- **The input versions themselves aren't shown,** only their observations, so keep your own record of them.
- To replace a wrong embargo, reprocess the product from its original inputs, and not from the wrong version. Then reprocess anything that was made from that version. The wrong version keeps its date, so one whose embargo is too early still becomes public then.
- **`/releases` lists only observations, so a version that's due later than all of its observations isn't in it.** Look for those in `GET /products`.

Everyone who is signed in sees the dates of every program, so every team can see an embargoed product.

Versions from before there were embargoes have none, and keep their dates.

## Corrections

    call $OPS POST /observations/v2b/delivery '{}'
    call $OPS POST /observations/v2b/corrections '{"reason": "wrong visit", "delivered_on": null}'

On 2027-03-01, that replies with this record:

    {"observation": "v2b", "field": "delivered_on", "was": "2027-03-01", "now": null,
     "reason": "wrong visit", "by": "olga", "on": "2027-03-01",
     "moved": [{"id": "v2b", "was": "2028-02-29", "now": null}]}

`moved` has each observation whose `release_on` changed. In an observation's own list of corrections, it has only that one. Add `"preview": true` to get the same reply and save nothing.

A correction has a `reason` of 1 to 500 characters, and exactly one of these:

| Field | Who | Value |
|-|-|-|
| `delivered_on` | Operations | A date, which is checked as a delivery's is, including `backdated`. Null withdraws the delivery and its reprocessing |
| `failure` | Operations | Null withdraws it. Any repeat, with its later attempts, becomes a separate visit in the same series |
| `series` | Operations | Null unlinks every attempt at the visit. A series that's left empty is unknown, and its id is free |
| `extended_until` | Policy officer | Any future date, or null to withdraw the extension |
| `program` | Policy officer | Another program, and not null. Every attempt at the visit moves, with its other entries. It then follows that program's terms, and belongs to its team |

An entry that isn't there, or already has that value, gets 409 `nothing_to_correct`. A withdrawn one can be made again by its usual route, though a failure's repeat needs a new id. Public data keeps its dates, and gets 409 `already_public` if its delivery would be withdrawn or dated after its release, or its extension corrected. Everything else is dated again by the usual rules, with notice.

After `nothing_to_correct`, a new `program` gets 404 if it's unknown, 409 `in_series` until the visit is unlinked, and then 409 `program_full` if its attempts don't all fit.

**Correct a wrong delivery date directly,** by sending the right one as `delivered_on`. Don't withdraw the delivery and make it again: that gives no new notice, so it can release data at once.

Records are kept for good, in memory, with a row for each observation that moved. A correction that moves a series of 10,000 takes about 0.2 s.

## Notice

If a correction, a link or a change of a program's terms would bring a release forward to under 14 days away, it comes in 14 days instead, or stays if it was already sooner. The observation shows that day as `notice_until`, and only its team's waiver releases it before then. Only a correction makes a record.

A delivery gives no notice, so a backdated one can release the rest of its series at once.

## Wrong dates

A release can't be taken back, so a date that's far from the service's has to be vouched for.

**A delivery** that's dated more than 30 days before the service's date gets 409 `old_delivery`, unless it's `backdated`, as when old records are loaded. A date in the future or before 1970 always gets 400. A slip within the 30 days is still trusted, and can release data early.

**The machine's clock** is unconfirmed while it's more than 7 days after the service's date, even after a long stop, or more than 7 days before it. Meanwhile:
- `GET /today` shows the clock's date as `unconfirmed`. `/healthz` stays at 200, so monitor that field.
- Reads and the policy officer's changes go by the saved date, and so does the notice for new terms. Writes by operations and teams, and the policy officer's corrections, get 503 `date_unconfirmed`.
- If the clock is wrong, put it right. The service goes on by itself once it's within 7 days.
- If it's ahead and right, the policy officer sends its date to `POST /today`, which releases all that has come due. Any other date gets 409 `wrong_date`. Confirming can use up the notice of new terms, so read `/releases` through the clock's date beforehand.
- If it's behind, it can't be confirmed, and every date gets 409 `wrong_date`. The service's date never goes back, so a store whose own date is far ahead needs an earlier backup or a fresh start.

A new store takes whatever date the clock has, so **check `GET /today` before loading it.**

A clock that slips ahead by up to 7 days at a time is still trusted, and what that releases stays public. A lag of up to 7 days is trusted too. Deliveries and notices then count from the service's date, which may be before the real day.

## What's proved, and what's tested

Every rule here goes by the service's date, and by the entries and periods that staff saved. Nothing proves that those are right. A clock that's a few days fast ends a period, a notice or an embargo early, and a date that's unconfirmed or can't be saved holds releases up.

**Proved for every route and job, and also checked before each change is saved** (src/state.stet):
- A public observation keeps its release date.
- A product's version is never removed, and keeps its inputs and its embargo.
- The service's date never goes back, and never moves to a day that the machine's clock hasn't reached. Only the service itself and the policy officer move it.
- Once the service has a date, only the policy officer's change moves it by more than 7 days, and only to the clock's date.
- No delivery or correction is saved while the clock is more than 7 days from the service's date.
- An observation is never removed, and never changes its program while it's in a series.
- Only a correction changes a recorded program, delivery, failure or link, or shortens an extension. It saves a record of the old and the new value, under that observation or, for a link or a program, an attempt at the same visit. No record is changed or removed.
- Whenever an observation is given a release date, that's at least a whole period after its delivery and no earlier than its extension, unless its own team waived it.
- No correction, link or change of terms brings an observation's release forward to under 14 days away. That doesn't cover a delivery that's withdrawn and then made again.
- Only those three give notice, and for 14 days at most. A notice never gets shorter, and only a waiver gives a release date before it ends.

**Proved for every route and job, but not checked as the server runs** (src/schedule.stet). These proofs start from an empty store, so they say nothing of data that an older build saved.
- After each change, every delivered observation that wasn't already public has exactly the date that's due to it, unless that change waived it. Its clock starts once its data is in and the visits that share it are complete or past their limit. It's released on the first day, from today on, that the period and any extension or notice allow.
- However its series goes, only an extension or a notice keeps data exclusive for longer after its delivery than the limit and a period together.
- A failed visit's repeat exists, and shares its clock.

**Proved of the functions that the routes call.** That each route calls them, with what the request said, is only tested.
- A delivery is saved with the day that was sent, or else today. That's never before 1970 or in the future, and it's over 30 days ago only if the request said `backdated` (src/observations.stet). The same limits hold for a delivery's corrected date (src/entries.stet). That no other route saves a delivery is only tested.
- Correcting a program moves every attempt that shares the visit's clock, and changes no other entry (src/entries.stet).
- A correction's reply lists exactly the observations whose release dates it changed, with the old and the new date (src/corrections.stet).
- No correction, link or change of terms brings a product's release forward to under 14 days away (src/notice.stet).
- Once the service has a date, following the clock never moves it by more than 7 days at once. A confirmation goes through just when it names the clock's date, and that isn't over 7 days behind. The service then moves to that day, unless it's already past it (src/state.stet). Only `POST /today` confirms, and only the day that it was sent.
- A product is saved with every observation that it lists and all those in each product that it lists, and no others. It waits for those products' embargoes too. So it's public just when all its inputs are, and its own embargo has ended (src/products.stet).
- A version is saved with the `embargo_until` that was sent, and is refused if that isn't after today. Saving it changes no observation (src/products.stet). It shows that day and its inherited embargo, and is never shown as `public` before either, or with an earlier `release_on` (src/views.stet). The embargo doesn't hold the product's other versions, unless they're made from this one.
- Reprocessing that leaves out `embargo_until` only saves a version that's under embargo for as long as the previous version still is (src/products.stet). Finding that version is only tested.
- A product's date is the last of its observations' dates, its own and its inputs' embargoes, and the day it was recorded. Until its observations are all public, `held_by` names the last of them to become so (src/holds.stet).
- Waiving goes through just when every chosen observation is the team's and has a release date. It then makes them public, and changes no other observation. Its reply lists exactly the observations that became public, and the products that were waiting only on those, and not on an embargo (src/waivers.stet).
- An observation or a product is shown as `public` just when it is, with the `release_on` and the `held_by` that are described above (src/views.stet).
- None of the dates that are shown for a series is before its first delivery (src/series.stet).

The proofs are about calls that return, so a request may still be refused for lack of disk, memory or CPU time. They assume that the store's tables and indexes work as documented.

**Only tested:**
- Who is calling: sign-in, which team a key belongs to, that the key stays secret, and the roles, including that only the policy officer changes periods and extensions, or corrects a program.
- That other valid requests are accepted and saved as they were sent, and the other refusals and limits.
- Reading dates from requests and from the clock, telling null from a field that's left out, and writing dates in replies.
- Telling a new store from one that has a date, moving the date on when it should, and what's shown and refused while it's unconfirmed.
- Previews, which corrections an observation lists, and a record's reason, name and day.
- `/releases`, a series' exact dates, the rest of each reply, the order and pages of lists, and which of several equally late inputs is named.
- That an older store opens, and what works on a full disk.

The tests in src/scenes compare the server with a plain day-by-day model after each step of a history. Every run has 200 fixed histories, 60 of them with many corrections and 40 with many embargoes, and some generated ones, of which `stet test --thorough` draws more. Other scenes try races, crashes and disk faults, and test/largest.stet takes the built server to its limits. slow/attempts.sh runs that with 10,000 attempts at one visit.
