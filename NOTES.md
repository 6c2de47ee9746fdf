# Notes

## Open questions
SPEC.md is a brief, so these are decisions that the owner may want to change.

- **Does reading what a donor only read put a transaction in its wake?** Here it doesn't. Two
  readers never wait for each other, and a donation shouldn't make them start.
- **What happens to a donor that touches a donated record?** That step is refused, and the donor
  carries on. Aborting it would be stricter, but would throw away hours of work, and its whole wake.
- **Does a bulk edit resume after a kill?** It doesn't. It never committed, so it's undone with its
  wake, and has to be run again.

## Rules that must always hold
1. No transaction sees one record after a bulk edit and another before it. Whatever commits could
   have run one at a time, in the order of the commits.
2. A transaction that uses a donated record stays entirely within that donor's wake, and within
   every other wake that it's in, until the donor is done.
3. A donor never touches a donated record again.
4. Work done in a wake is confirmed only after its donor commits.
5. Work done in a wake is undone if its donor aborts.
6. A kill or a power cut loses nothing that was confirmed, and leaves no part of a transaction that
   didn't commit.
7. Nobody waits forever for a transaction that's waiting for them.
