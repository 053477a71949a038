# Reviews
The owner has settled the questions below. Five were mended, and NOTES.md has the rest as rules and limits.

## 2027-01-07, of 322385a
One small bug. I found no lost report, wrong result or wrong readiness, and no leak between post houses.

### What I tried
All of it was on two copies of the built server, sharing one database.
- 2,400 random filings, verdicts, moves and changes of required specs, with levels at each edge.
  Histories, readiness and the sheet of reports agreed with a model written for this review.
- Odd text (quotes, line breaks, `NULL`, `{a,b}`, formulas, NUL, emoji), numbers, ids and page markers.
- Strangers, other roles and other post houses, and idempotency keys that were reused or retried.
- 32 callers filing for one episode, 300 moves racing first reports, and six kills of a server during
  3,000 retried filings. Nothing was lost or filed twice.
- Five ways of ending a session while its report waited to be saved.
- An episode with 1,000 cuts (20 ms a filing), and a season with 50,000 episodes and 500,000 reports
  (5 s at most for readiness or a sheet).

### Bug
**A 21st sign-in can end the session that was just used, and keep the idle ones.** It's minor: no data
is lost, and the mixer can sign in again.
- Input: sign in as one mixer 20 times. Within a minute of the first sign-in, file a report in the
  first session, which gets 201. Sign in once more, and send `GET /me` in every session.
- Right answer: the second session gets 401, and the first gets 200. NOTES.md says that one more
  session "ends the least recently used", and the first is the most recently used.
- What it did: the first got 401, and the 19 that had never been used got 200. It did that with 0, 5,
  20, 45 and 55 seconds before the filing, and was right with 65.
- A session that's over a minute old is hit too. One that was used after each of 19 quick sign-ins was
  ended by the next. So a script that signs in for each report can sign out the suite that's in use.

### For the owner to decide
README.md or NOTES.md names each of these. I tried them, and they could hurt someone. Worst first:
1. **An administrator who has left can still take a reviewer's account.** They invite the reviewer
   again and keep the code, and are then disabled. The code still gets 200. As that reviewer, they
   downloaded a season and returned a report, and `GET /people` showed the reviewer as `active`.
   Should disabling an administrator end the codes that they made?
2. **One report pins an episode to its post house for good,** even a returned one. The move gets 409
   `has_reports`, and adding that number again gets 409 `taken`. So when work changes hands midway,
   the new house can't deliver it and the season is held back, which the ticket set out to cure. It's
   the open question in NOTES.md.
3. **Going back to an earlier cut can go unseen.** File cut A, then cut B with another duration, and
   accept B. Send A's report again unchanged. It gets 200, stays set aside and isn't on the flagged
   list, so the episode is still ready, on B. Should that repeat be flagged?
4. **A full episode can never be corrected.** With 1,000 reports, I returned the current one, and its
   correction got 409 `too_many_reports`. The episode can't be moved or replaced either.
5. **A report can be saved after its session has ended.** One that was waiting for the database when a
   21st sign-in ended its session got 201. SPEC.md allows no exception. Signing out, a new password, a
   new invitation and disabling all waited for the report, as NOTES.md says.
6. **A very large season can't be downloaded at all.** 70,000 reports with 2,000-character notes got
   507, which says to ask for less, and there's no way to.
7. **Another program that writes reports can break an episode.** After I inserted a second live report
   of one cut by SQL, filing for that episode got 500.

## 2027-01-07, of 0582575
A second review of the same code, where the first didn't look. I found no new bug. The first review's
bug and questions still stand.

### What I tried
All of it was on the built server, with up to four copies on one database.
- 39 people's names that differ in case, accents, script or spaces. Each that was allowed was invited
  again and signed in. Paging 1,230 people, and oddly named specs.
- Exponents, repeated fields, the largest duration, bodies that aren't JSON, and invisible notes.
- 60 sign-ins of one mixer at once, and 64 mixers filing at once with no retries. One name, post house,
  season or episode added three times at once. Three administrators disabling one another in a ring.
- A new password or an invitation's code racing a disabling or a new invitation. Disabling a leaver who
  floods the server with reports, sign-ins or new passwords, and while another copy is frozen (6 s at most).
- 465 cut connections to the database, 140 of them just after a commit, during 1,200 filings with and
  without idempotency keys. Nothing was lost or filed twice, and no sheet was cut short.
- Upgrading from the builds of c00e1f2 and 5476f38 while they ran, and going back. A dump and restore,
  a database in another time zone, four first starts at once, and an `ADMIN_NAME` that's taken.
- A full episode with the longest notes (0.3 s to file and accept), sheets of 117 MB, 24 downloads at
  once, and a small season among 5,000 others.

### For the owner to decide
None of these breaks SPEC.md, README.md or NOTES.md. I tried each, and they could hurt someone. Worst first:
1. **The broadcaster can't undo a mistaken acceptance.** Accept cut A. File cut B at -15.0 LUFS, and
   accept it with a note that it's too loud, meaning to return it. The season is then ready on B. Returning B,
   or accepting A again, gets 409 `already_reviewed`, even for an administrator. NOTES.md's cure is for
   the mixer to file again, and until then it shows as ready. Should a reviewer be able to withdraw one?
2. **Deployed as README.md says, a stranger can keep anyone from signing in.** It says to put TLS in
   front, but not to set `STET_BEHIND_PROXY`, so all callers count as the proxy's one address. I sent
   wrong passwords for `admin` with one `X-Forwarded-For`. After 50 s of that, the right password with
   another got 429, five times of five. With `STET_BEHIND_PROXY=https` it got 200 each time. The server's
   log warns of it at startup. Should README.md name that setting?
3. **An episode that's added by mistake, or is cut from the season, holds the season back for good.**
   With episode 1 ready, I added 22, as a slip for 2. It's `missing`, and can't be deleted, renumbered or
   put in another season. The season can only be ready again if a report for it is made up and accepted.
4. **Returning a recut makes the episode ready on the old cut.** Accept cut A. File cut B, with another
   duration and too loud, and return it for a remix. The episode is ready at once, with no reasons, though
   the new cut has no accepted report. That's right if the cut was refused, and wrong if only its mix was.
5. **An administrator who leaves can keep an account that they made up.** They invite a reviewer named
   `qc-desk`, and use the code themselves. After I replaced them as README.md says, that account still
   downloaded a season and waived a failing report. `GET /people` shows it as `active`, and not who
   invited it. Ending a leaver's codes, as the first review asked about, wouldn't stop this.
6. **`GET /healthz` gets 200 while the database can't be reached,** and sign-ins and filings get 503. So a
   load balancer would keep sending mixers to a copy that has lost its database.
