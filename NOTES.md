# Notes

## Open questions about the spec
None.

## Rules that must always hold
1. My report is only superseded by one for the same episode, spec version and duration. Any other
   resubmission is kept as a report of its own, and flagged to the reviewer.
2. An episode never has two current reports for one spec version.
3. A report passes exactly when its integrated loudness is within the target plus or minus the
   tolerance, and its true peak is at or below the ceiling, in whole tenths.
4. A session that has ended never again reads or files a report.
5. What I filed, and what a reviewer decided about it, is never lost or rewritten. Changing what a
   season requires changes no report, and removing an episode loses none, even one that's filed at the
   same moment.
6. Another post house never sees, counts or files for our episodes and reports, even in its readiness.
7. An episode belongs to exactly one post house at any moment, and a move changes only that episode.
8. When a report that I accepted is superseded, the new one is flagged.
9. Whenever I send a report that's answered with 200 or 201, other than a retry under a key, it's then
   current or on the flagged list. Sending it again unchanged, while that's so and it has no verdict,
   never changes the episode's history.
10. An episode is shown as ready exactly when its season requires a spec, every required version has
    an accepted current report, those share one duration, and no flag on it awaits a verdict.
11. The last enabled administrator is never disabled. One who's disabled can do nothing, and no code
    that they made works.

## Other rules
These are the ones that neither SPEC.md nor README.md gives.

### Reports and readiness
- Any of the mixers at an episode's post house may supersede its reports.
- A spec version never changes. Its name has to match exactly, including case, and a new one can't
  begin or end with a space. Names of post houses and series are compared exactly too, so "Soho" and
  "soho " are two.
- A waiver without a note gets 400 for the field `note`, or 409 if the report can't take a verdict anyway.
- To undo a verdict, the mixer files again. Until then a mistaken acceptance stands, even for an
  administrator, and its episode can show as ready.
- Only current reports count as accepted. So returning a recut can make an episode ready on the earlier
  cut at once, even if only the recut's mix was refused. But an accepted report that was superseded or
  set aside doesn't count again when the one that took its place is returned.
- Durations are only compared among an episode's own required versions, whatever their verdicts, and
  a millisecond is a difference.
- Readiness isn't stored, so a ready episode can stop being so. Each reply shows one moment, with every
  change that had finished before it was asked for, but two pages can show two moments.
- A `?reason=` that's blank, unknown or given twice gets 400.
- Nothing is renamed, and only an episode is moved or removed, with no record of where it was. A mixer
  who moves to another post house gets a new account. Work that changes hands after its first report,
  even a returned one, can't be delivered by the new house.

### Sessions and invitations
- A write that's already waiting for the database may be saved just after age or a 10,001st session
  ends its session, which is the one exception to rule 4. Every other ending waits for that write. A
  request for reports, or for any list, gets 401 if its session ends before they've been read, though a
  reply that's already being sent may finish.
- At the ceiling on sessions, a use in the last minute may not count.
- Wrong passwords slow down everyone at the guesser's address. Guessers on some twenty networks can
  also get a name 429 everywhere, except at an address where it has signed in that week.
- Whoever holds an invitation's code can take the account, so an administrator can sign in as any mixer
  or reviewer by inviting them again. An account that they made up or took stays `active` once they're
  disabled, and no reply shows who invited it. A new invitation, or disabling its owner, ends an unused
  code for good, and a disabled person can't be invited.
- Administrators come only from `ADMIN_NAME` and `ADMIN_PASSWORD`. Disabling or enabling oneself gets
  403, and so does inviting any administrator again.

### Requests at once, and retries
- Requests that are sent at once take effect one after the other:
  - Reports are ordered by their ids, and their times may be in another order.
  - Of an episode's first report and its move or removal, either the report is filed and the other gets
    409, or the episode goes and the report gets 404.
  - Two moves of an episode, or two lists of what a season requires, both get 200. The one that's saved
    last stays, whole.
  - Of two administrators who disable each other, one gets 204 and the other 401. That can take a second.
- A retry under an `Idempotency-Key` is recognized for a day, and gets the first reply as it was. After
  that, it's a new request. A retry of adding or moving an episode gets 409 instead, while that's at
  another post house, or once it's removed.

### Running it
- Ids count up across all post houses, so the gaps between a house's own show roughly how many
  reports, episodes and seasons were added meanwhile. They don't show whose, or what's in them.
- Each page of readiness reads the whole season for its counts, which takes about a second for 50,000
  episodes with ten required versions. Reads also slow down with the reader's sessions, by about a
  tenth of a second at 10,000.
- `GET /healthz` gets 200 even while the database can't be reached.
- No other program may write reports, or delete a spec that a season requires. Postgres would let one
  add a wrong result or flag, a report that no reply shows, or a second live report of one cut, which
  makes filing for that episode fail. It would also let one delete a spec that no report names, and the
  season's episodes would be `missing` it until the list is replaced.
- Data from an older build may have a waiver with no note, an unflagged report that superseded an
  accepted one, or a retry's reply with no `required_specs`. It may also have a code whose maker wasn't
  recorded. That ends when any administrator is disabled, or at the upgrade if one is disabled by then,
  but not for a disabling that was undone before the upgrade.
