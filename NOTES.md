# Notes

## Open questions about the spec
None.

## Rules that must always hold
1. My report is only superseded by one for the same episode, spec version and duration.
2. Any other resubmission is kept as a report of its own, and flagged to the reviewer.
3. An episode never has two current reports for one spec version.
4. A report passes exactly when its integrated loudness is within the target plus or minus the
   tolerance, and its true peak is at or below the ceiling, in whole tenths.
5. A session that has ended never again reads or files a report.
6. What I filed, and what a reviewer decided about it, is never lost or rewritten.
7. Another post house never sees our episodes or reports, or files for them.
8. When a report that I accepted is superseded, the new one is flagged.
9. The last enabled administrator is never disabled, and one who's disabled can do nothing.
10. Sending my report again unchanged, while it has no verdict and is current or on the flagged list,
    never changes the episode's history.
11. An episode is shown as ready exactly when its season requires a spec, every required version has
    an accepted current report, those share one duration, and no flag on it awaits a verdict.
12. A mixer's readiness never shows or counts another post house's episodes.
13. Changing what a season requires never changes a report.
14. An episode belongs to exactly one post house at any moment, even if two administrators move it at
    once.
15. A move changes no other episode, and never what a season requires.
16. Whenever I send a report that's answered with 200 or 201, other than a retry under a key, it's
    then current or on the flagged list.
17. No code works after the administrator who made it has been disabled.
18. Removing an episode never loses a report, even one that's filed at the same moment.

## Other rules
- Any of the mixers at an episode's post house may supersede its reports.
- An episode that has any report stays with its post house, even if the report was returned. So work
  that changes hands after that can't be delivered by the new house.
- If an episode's first report and its move or removal are sent at once, only one happens. Either the
  report is filed and the other gets 409, or the episode goes and the report gets 404.
- If two administrators move an episode at once, both get 200, and the move that's saved last stays.
- A spec version never changes. Its name has to match exactly, including case, and a new one can't
  begin or end with a space.
- A report that fails its spec is still filed, and supersedes like any other.
- A report with the same spec version and another duration is set aside and flagged, and the earlier
  one stays current. If a reviewer accepts it, it becomes current and the earlier one is set aside.
  Neither is superseded.
- Filing again can't shed a waiting flag. A report is flagged if the one that it supersedes was set
  aside, or had a flag that no reviewer had dealt with.
- A report under another spec version is flagged, and is current for that version if it's the first.
- A new report takes the standing of the one that it supersedes, and starts without a verdict, even
  if that one had been accepted.
- A report keeps the flag that it was filed with, so one that an older build filed over an accepted
  report may have none.
- A returned report keeps its standing until it's superseded, or another duration's is accepted.
- A reviewer may accept a report that doesn't pass, as a waiver, and it still shows as not passing.
  Without a note, that gets 400 for the field `note`, or 409 if the report can't take a verdict
  anyway. Waivers that an older build stored without one stay.
- A verdict is final, and a superseded report can't get one. To undo one, the mixer files again. Until
  then a mistaken acceptance stands, even for an administrator, and its episode can show as ready.
- True peak is filed in whole tenths of a dBTP. A level that's written with a decimal point, even
  -23.0, is refused and not rounded.
- Reports that are filed at once are ordered by their ids. Their times may be in another order.
- A retry under an `Idempotency-Key` is recognized for a day. After that, it's a new request. It gets
  the first reply as it was, so a season that an older build replied with has no `required_specs`.
  A retry of adding or moving an episode gets 409 instead, while that's at another post house, or
  once it's removed.
- A report under a version that its season doesn't require is still filed. It only holds the episode
  back while it's on the flagged list.
- A waiver counts as accepted for readiness. An accepted report that's superseded or set aside
  doesn't, even once the report that took its place is returned.
- Returning a recut leaves the earlier cut current, so the episode can be ready on that one at once,
  even if only the recut's mix was refused.
- Readiness isn't stored, so a ready episode stops being so when its reports or its season's
  requirements change. Each reply shows one moment, with every change that had finished before it was
  asked for, but two pages can show two moments.
- Durations are only compared among an episode's own required versions, whatever their verdicts, and
  a millisecond is a difference.
- A blank `?reason=`, or two reasons at once, gets 400, as an unknown one does.
- Each page of readiness reads the whole season for its counts, which takes about a second for 50,000
  episodes with ten required versions.
- If two administrators set what a season requires at once, both get 200, and one list stays, whole.
- A session lasts 30 days. At the ceiling on sessions, a use in the last minute may not count.
- Reads slow down with the reader's sessions, by about a tenth of a second at 10,000.
- Wrong passwords slow down everyone at the guesser's address. Guessers on some twenty networks can
  also get a name 429 everywhere, except at an address where it has signed in that week.
- Ending a leaver's sessions also shuts them out, until an administrator enables them.
- A write that's already waiting for the database may be saved just after age or a 10,001st session
  ends its session, which is the one exception to rule 5. Every other ending waits for that write.
- A request for reports, or for any list, gets 401 if its session ends before they've been read. A
  reply that's already being sent may finish.
- An invitation's code works once, within seven days. Whoever holds it can take the account, and so
  an administrator can sign in as any mixer or reviewer by inviting them again. A disabled person
  can't be invited.
- A new invitation, or disabling its owner, ends an unused code for good.
- An older build didn't record who made a code. Such a code ends when any administrator is disabled,
  or at the upgrade if one is disabled by then. A disabling that was undone before the upgrade left no
  trace, and so ends none.
- An account that an administrator made up, or took, before they were disabled stays `active`. No reply
  shows who invited it.
- Administrators come only from `ADMIN_NAME` and `ADMIN_PASSWORD`. Disabling or enabling oneself gets
  403, and so does inviting any administrator again.
- If two administrators disable each other at once, one gets 204 and the other 401. That can take a
  second.
- Nothing is renamed, and only an episode is moved or removed, with no record of where it was. A mixer
  who moves to another post house gets a new account.
- Names of post houses and series are compared exactly, so "Soho" and "soho " are two.
- Ids count up across all post houses, so the gaps between a house's own show roughly how many
  reports, episodes and seasons were added meanwhile. They don't show whose, or what's in them.
- No other program may write reports. Postgres would let one add a wrong result or flag, a report
  that no reply shows, or a second live report of one cut, which makes filing for that episode fail.
- No other program may delete a spec that a season requires. Postgres would let one if no report names
  it, and the season's episodes would be `missing` it until the list is replaced.
- `GET /healthz` gets 200 even while the database can't be reached.
- An episode takes 1,000 reports. A full one can't be corrected, or go back to a cut whose report has
  to be filed again.
- A title or a post house's name takes 200 characters, a spec version 64, and a note 2,000. None can be
  blank. A level is at most 10,000 tenths either way.
- A season's spreadsheets are built in memory. Somewhere past 125 MB, or some 900,000 reports with no
  notes, a download fails with 507, and there's no way to ask for part of one.
