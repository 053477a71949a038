# Reviews

## 2027-01-07, of 322385a
One small bug. I found no lost report, wrong result or wrong readiness, and no leak between post houses.

### What I tried
All of it was on two copies of the built server, sharing one database.
- 2,400 random filings, verdicts, moves and changes of required specs, with levels at each edge.
  Histories, readiness and the sheet of reports agreed with a model written for this review.
- Odd text (quotes, line breaks, `NULL`, `{a,b}`, formulas, NUL, emoji), numbers, ids and page markers.
- Strangers, other roles and other post houses, and idempotency keys that were reused or retried.
- 32 callers filing for one episode, 300 moves racing first reports, and six kills of a server during
  3,000 retried filings. Nothing was lost or filed twice.
- Five ways of ending a session while its report waited to be saved.
- An episode with 1,000 cuts (20 ms a filing), and a season with 50,000 episodes and 500,000 reports
  (5 s at most for readiness or a sheet).

### Bug
**A 21st sign-in can end the session that was just used, and keep the idle ones.** It's minor: no data
is lost, and the mixer can sign in again.
- Input: sign in as one mixer 20 times. Within a minute of the first sign-in, file a report in the
  first session, which gets 201. Sign in once more, and send `GET /me` in every session.
- Right answer: the second session gets 401, and the first gets 200. NOTES.md says that one more
  session "ends the least recently used", and the first is the most recently used.
- What it did: the first got 401, and the 19 that had never been used got 200. It did that with 0, 5,
  20, 45 and 55 seconds before the filing, and was right with 65.
- A session that's over a minute old is hit too. One that was used after each of 19 quick sign-ins was
  ended by the next. So a script that signs in for each report can sign out the suite that's in use.

### For the owner to decide
README.md or NOTES.md names each of these. I tried them, and they could hurt someone. Worst first:
1. **An administrator who has left can still take a reviewer's account.** They invite the reviewer
   again and keep the code, and are then disabled. The code still gets 200. As that reviewer, they
   downloaded a season and returned a report, and `GET /people` showed the reviewer as `active`.
   Should disabling an administrator end the codes that they made?
2. **One report pins an episode to its post house for good,** even a returned one. The move gets 409
   `has_reports`, and adding that number again gets 409 `taken`. So when work changes hands midway,
   the new house can't deliver it and the season is held back, which the ticket set out to cure. It's
   the open question in NOTES.md.
3. **Going back to an earlier cut can go unseen.** File cut A, then cut B with another duration, and
   accept B. Send A's report again unchanged. It gets 200, stays set aside and isn't on the flagged
   list, so the episode is still ready, on B. Should that repeat be flagged?
4. **A full episode can never be corrected.** With 1,000 reports, I returned the current one, and its
   correction got 409 `too_many_reports`. The episode can't be moved or replaced either.
5. **A report can be saved after its session has ended.** One that was waiting for the database when a
   21st sign-in ended its session got 201. SPEC.md allows no exception. Signing out, a new password, a
   new invitation and disabling all waited for the report, as NOTES.md says.
6. **A very large season can't be downloaded at all.** 70,000 reports with 2,000-character notes got
   507, which says to ask for less, and there's no way to.
7. **Another program that writes reports can break an episode.** After I inserted a second live report
   of one cut by SQL, filing for that episode got 500.
