# Notes

## Open questions
SPEC.md doesn't settle these. Each says what the service does until the owner decides.

- **Where does a series' limit count from?** From the series' first delivery. When it runs out, the clocks start, and the team still gets its whole period.
- **What if a public product is reprocessed with data that's still exclusive?** Reprocessing makes a new version with a date of its own. The public version stays public, and the new one waits.
- **Does a new period apply to data that's already delivered?** Yes, unless it's public. So a shorter period can release data at once.
- **Can a wrong entry be corrected?** A program's can. A delivery, a failure, a link, an extension or a waiver can't, so a delivery that's dated a year early by mistake may release its data for good.
- **Who may see dates?** Everyone who is signed in sees those of every program, since one team's product can wait on another's observation.

## Rules that must always hold
1. A team gets its whole period, and any extension, unless it waives them itself.
2. A clock starts when all the data that it needs is delivered, and a series that never finishes holds it back no longer than the limit.
3. A combined product never becomes public before all its inputs do.
4. Anything already public stays public, whatever is reprocessed, extended or recorded later.
5. Waiving access releases exactly that team's chosen observations, and the products that were waiting only on them.
6. The observation named as holding a product back is the last of its inputs to become public.
