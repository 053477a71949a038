# Loudness Delivery Portal

Post houses deliver finished episodes to a broadcaster, with a loudness report for each mix. This HTTP
service collects those reports in Postgres, and tells the broadcaster which episodes are ready to air.

A **mixer** at a post house files the reports for its episodes, and the portal says whether each one
meets its loudness spec. A **reviewer** at the broadcaster accepts or returns them, and downloads a
season as a spreadsheet. An **administrator** sets up the people, specs and episodes, and ends the
sessions of anyone who leaves.

A mixer often files more than once for an episode. A new report **supersedes**, or replaces, an earlier
one only if both have the same spec version and the same duration. Any other resubmission is kept
beside the earlier ones and **flagged**, so that a reviewer looks at it.

## Filing and reviewing a report
You need Stet, Postgres 14 or later, Python 3, and curl 7.82 or later. From the project's folder, build
the server and run it on a new development database. It listens at http://127.0.0.1:8080.

    stet build
    ADMIN_NAME=admin ADMIN_PASSWORD='a long admin password' kit/bin/with-database tmp/main

In a second terminal, sign in as the administrator. Set up a spec, a post house and a season with one
episode, and invite the mixer Ann. Levels are whole tenths, so -23.0 LUFS is `-230`.

    get() { curl -s "127.0.0.1:8080$2" -H "Authorization: Bearer $1"; }
    post() { curl -s "127.0.0.1:8080$2" -H "Authorization: Bearer $1" --json "$3"; echo; }
    show() { python3 -c 'import json, sys; print(*map(json.load(sys.stdin).get, sys.argv[1:]))' "$@"; }

    admin=$(post '' /sign-in '{"name": "admin", "password": "a long admin password"}' | show token)
    post $admin /specs '{"version": "tv", "target_tenths": -230, "tolerance_tenths": 5, "ceiling_tenths": -10}'
    post $admin /houses '{"name": "Soho Sound"}'
    post $admin /seasons '{"series": "Harbor", "number": 1}'
    post $admin /seasons/1/required-specs '{"versions": ["tv"]}'
    post $admin /seasons/1/episodes '{"number": 1, "title": "Low Tide", "house_id": 1}'
    code=$(post $admin /people '{"name": "ann", "role": "mixer", "house_id": 1}' | show code)
    post '' /accept-invitation '{"code": "'$code'", "password": "faders all the way up"}'

Ann files a mix that's too loud, and then corrects it. The administrator, who may also review, accepts
the correction, downloads the season, and asks whether it's ready to air.

    ann=$(post '' /sign-in '{"name": "ann", "password": "faders all the way up"}' | show token)
    post $ann /episodes/1/reports '{"spec_version": "tv", "duration_ms": 2640000,
      "integrated_tenths": -210, "range_tenths": 84, "true_peak_tenths": -18}' | show id passes
    post $ann /episodes/1/reports '{"spec_version": "tv", "duration_ms": 2640000,
      "integrated_tenths": -232, "range_tenths": 84, "true_peak_tenths": -18}' | show id passes

    post $admin /reports/2/accept '{}' | show verdict
    get $admin /seasons/1/reports.csv | cut -d, -f4,7,10,11,16
    get $admin /seasons/1/readiness | show ready

That prints the following. The second report has superseded the first, and the season is ready.

    1 False
    2 True
    accepted
    report_id,integrated_lufs,passes,standing,verdict
    "1","-21.0","no","superseded","pending"
    "2","-23.2","yes","current","accepted"
    True

## What happens to a report
A report **passes** when its integrated loudness is within its spec's target, plus or minus the
tolerance, and its true peak is at or below the ceiling. One that fails is filed like any other.

Its `standing` is `current`, `set_aside` or `superseded`. An episode has at most one current report for
each spec version. A new report's standing and its flag depend on what the episode already has:

| The episode has | The new report is | It's flagged |
|-|-|-|
| No reports | Current | No |
| A report with the same spec version and duration | Given that one's standing, and supersedes it | If that one was accepted, was set aside or was on the flagged list |
| Reports under that spec version, but only of other durations | Set aside | Yes |
| Reports under other spec versions only | Current | Yes |

A superseded report stays in the episode's history. A flagged report is on the **flagged list** until it
gets a verdict or is superseded.

A report's `verdict` starts as `pending`, and a reviewer makes it `accepted` or `returned`. A verdict is
final, and a superseded report can't get one. Returning a report leaves its standing alone. Accepting one
that was set aside makes it current, and sets aside the one that was. Accepting one that fails is a
**waiver**, which needs a note, and the report still shows as not passing.

Filing a report gets 201. An **exact repeat** files nothing, and gets 200 with the report that's already
there, even if the episode is full. It's an exact repeat when the report that it would supersede has
no verdict, is current or on the flagged list, was filed by the same person, and has the same three
levels. So to go back to a cut that was set aside, send its report again, and it's filed and flagged.

## When an episode is ready to air
Each season has a list of the spec versions that it requires. An episode is `ready` when it has no
`reasons`, and it has all of these that apply, in this order:

| Reason | When |
|-|-|
| `no_requirements` | Its season requires no spec |
| `missing` | A required version has no current report |
| `returned` | A required version's current report was returned |
| `pending` | A required version's current report has no verdict |
| `flagged` | One of its reports, under any version, is on the flagged list |
| `cuts_differ` | Two required versions' current reports have different durations |

A waiver counts as accepted. A report under a version that isn't required is still filed, and only holds
its episode back while it's on the flagged list.

Episodes are listed by number. Each one's `required` has every required `spec_version`, in order, with
its current `report` or null. Beside the `items` are the counts `episodes` and `ready_episodes`, and
the season's `ready`, which is true when those are equal and above zero. They ignore the page and the
filter. For a mixer, all of it covers only their post house's episodes, and a season where it has none
gets 404.

## Routes
Bodies are JSON, and a session's token goes in an `Authorization: Bearer` header. A list comes a page
of `items` at a time, so pass its `next` as `?after=` for more. To retry a report safely, send an
`Idempotency-Key` header. Adding a spec, post house, season, episode or person that's already there gets
409 `taken`.

| Who | Route | Body, or what it does |
|-|-|-|
| Anyone | `POST /accept-invitation` | `code`, `password` |
| | `POST /sign-in` | `name`, `password`. Replies with the `token` of a new session |
| | `GET /healthz` | |
| Signed in | `GET /me`, `POST /sign-out` | Signing out ends only this session |
| | `POST /change-password` | `old_password`, `new_password`. Ends every session, and replies with a new `token` |
| | `GET /specs`, `GET /seasons`, `GET /seasons/:id/episodes` | A mixer sees only their post house's seasons and episodes |
| | `GET /episodes/:id/reports`, `GET /reports/:id` | An episode's history, oldest first, or one report |
| | `GET /seasons/:id/readiness` | Which episodes are ready to air, and why the others aren't. `?reason=` lists only those with that reason |
| Mixer | `POST /episodes/:id/reports` | `spec_version`, `duration_ms`, `integrated_tenths`, `range_tenths`, `true_peak_tenths` |
| Reviewer or administrator | `GET /flagged-reports` | The flagged reports that are waiting for a verdict |
| | `POST /reports/:id/accept`, `POST /reports/:id/return` | `note`, or just `{}`. Accepting a report that doesn't pass needs a `note` |
| | `GET /seasons/:id/reports.csv` | Every report of the season, with levels in LUFS, LU and dBTP |
| | `GET /seasons/:id/readiness.csv` | A row for each episode and required version, or for each episode if nothing is required |
| Administrator | `POST /specs` | `version`, `target_tenths`, `tolerance_tenths`, `ceiling_tenths` |
| | `POST /houses`, `GET /houses` | `name` |
| | `POST /seasons` | `series`, `number` |
| | `POST /seasons/:id/required-specs` | `versions`, a list of up to ten published ones, each once. It replaces the season's `required_specs`, which start empty |
| | `POST /seasons/:id/episodes` | `number`, `title`, and the `house_id` that delivers it |
| | `POST /episodes/:id/move` | The `house_id` that's to deliver it from now on. Replies with the episode. One that has any report can't go to another house, and gets 409 `has_reports` |
| | `POST /episodes/:id/remove` | Removes an episode that was added by mistake, and gets 204. One that has any report stays, and gets 409 `has_reports` |
| | `POST /people`, `GET /people` | `name`, `role` (`mixer` or `reviewer`), and a mixer's `house_id`. Replies with a `code` to hand over |
| | `POST /people/:id/invite-again` | Clears their password, ends their sessions, and replies with a new `code`. Not for an administrator |
| | `POST /people/:id/disable`, `POST /people/:id/enable` | Ends a leaver's sessions and the unused codes that they made, and shuts them out, or lets them sign in again. For anyone but yourself |

A moved episode keeps its id, season, number and title. Its new house's mixers reach it in the sessions
that they already have, and its old house's get 404. Naming the house that it's already at gets 200
and changes nothing, even if it has reports.

A removed episode gets 404 everywhere, and is in no list, count or spreadsheet. Its number is free
again, but its id is never reused.

## Limits
- A request's body takes 65,536 bytes, and a larger one gets 413.
- A page has up to 100 items. `?limit=` takes 1 to 100, and any other number gets 400.
- A season's or an episode's number is from 0 to 1,000,000, and any other gets 400.
- A title, a series or a post house's name takes 200 characters, a spec version 64, and a note 2,000.
  None can be blank.
- A level is in whole tenths of a LUFS, LU or dBTP, and is at most 10,000 either way. One that's written
  with a decimal point, even -23.0, is refused and not rounded.
- An episode takes 1,000 reports, and then refuses more with 409. A full one can't be corrected, or go
  back to a cut whose report has to be filed again.
- An invitation's code works once, within seven days, and a session lasts 30 days.
- Signing in leaves a person's other sessions alone, up to a ceiling of 10,000. Past that, each sign-in
  ends the least recently used of their 32 oldest.
- A season's spreadsheets are built in memory. Somewhere past 125 MB, or some 900,000 reports with no
  notes, a download fails with 507, and there's no way to ask for part of one.

## Deploying it
**To deploy it,** build it with `stet release`, and run out/main, beside the other files in out/, with
settings like these. `HOSTS` has the names that it answers to.

    DATABASE_URL=postgres://portal:secret@db.example.com/portal
    HOST=127.0.0.1
    PORT=8080
    HOSTS=portal.example.com
    STET_BEHIND_PROXY=https
    ADMIN_NAME=admin
    ADMIN_PASSWORD='a long admin password'

Any number of copies can share one database. Put a proxy in front of them, which has to:
- Serve TLS, and pass on the caller's `Host` header.
- Add the caller's address at the end of `X-Forwarded-For`, on every request. Wrong passwords are
  limited by that address. Without it, or without `STET_BEHIND_PROXY`, all callers count as one, and a
  stranger can keep anyone from signing in.
- Be the only way to reach `PORT`. If it's on another machine, set `HOST` to a private address, and
  let only the proxy connect.

Those settings are for one proxy, on the same machine or at a private address. Behind two that each add
to the header, set `STET_BEHIND_PROXY=https,2`. If the nearest connects from a public address, add
`,public` after the count, as in `https,1,public`.

**To replace an administrator,** restart the server with a new `ADMIN_NAME` that nobody has, and its
`ADMIN_PASSWORD`. That adds one, and removes none. Sign in as the new one, find the leaver's id in
`GET /people`, and send `POST /people/:id/disable`. They stay disabled even if their name is put back
in the settings. Every unused code that they made ends for good, and gets 403 as a spent one does. Its
owner stays `invited`, and can be invited again. A code that the leaver has already used isn't undone,
so also disable, or invite again, anyone whose account they may have taken.

**To upgrade from a build that didn't end those codes,** stop all of its copies first, since they'd
still accept one. It won't start on that database again.

## What's proved, and what's tested
A proof covers every input, and a test covers only those that it tries.

**Proved** of the code that decides each filing and verdict, if the episode kept these rules before:
- A new report passes exactly when its loudness is within the target plus or minus the tolerance,
  and its true peak is at or below the ceiling, by the limits that were looked up for its version.
- A new report supersedes the earlier one that has its spec version and duration and isn't
  superseded yet, if there is one, and changes no other. Nothing else ever supersedes a report.
- An episode's first report isn't flagged. A later one that supersedes nothing is. One that supersedes
  is flagged exactly when the earlier report was accepted, was set aside or had a flag waiting.
- An exact repeat changes nothing, and is answered with the report that's there. Any other valid
  report is added, unless the episode is full. Either way, the report in the answer is current, or
  has a flag that's waiting for a verdict.
- An episode never has two current reports for one spec version, and another duration's report only
  takes the current one's place by being accepted.
- A new report has no verdict. No report is removed, a superseded one stays so, and a report's
  measurements, result, flag and verdict, once given, never change.
- A report that doesn't pass never becomes accepted without a note.
- A verdict on one report never gives another a verdict.
- A valid verdict is refused only if the report already has one or is superseded, or if it accepts a
  failing report with no note. A refusal changes nothing.

**Proved in part:**
- An episode is ready exactly when its season requires a spec, every required version has an accepted
  current report, those share one duration, and no flag is waiting. Otherwise it gets exactly the
  reasons that apply, in order. That's proved of the reports, flags and required versions that were
  found. Finding them, and whether the whole season is ready, are only tested.
- Setting what a season requires, or removing an episode, changes no report, and a move changes no
  report or season. It's proved that none of them files or reviews, and that a move doesn't use the
  code for editing seasons. What they save is only tested.
- Every route needs a session, except signing in, accepting an invitation and the health check. It's
  proved that each asks for one. Refusing one that has ended is only tested.
- A request for reports or a list is refused if its session ends while it waits. It's proved that the
  usual ways of reading them are only used in a write, or in the step that's meant to check the session
  again. The check itself is only tested, and so is each route's use of it.
- An administrator can't disable themselves, or take over another's account. It's proved that
  disabling their own id is refused, and that only disabling and enabling get the special permission
  to act on administrators. That the other routes then refuse is only tested.

No proof covers reading a request, SQL or replies. So it isn't proved that a report or a verdict reaches
that code as it was sent, that the outcome is saved and shown, or that no other SQL changes a report.
Those are left to Postgres's checks and the tests, below.

**Checked by Postgres on each write,** whichever program makes it:
- There's no second current report, and no link to a superseded report of another episode, spec
  version or duration.
- A report isn't deleted, and what was filed, its result and its flag aren't rewritten. Nor is a
  verdict, with its note, reviewer and time. A superseded report stays so, and gets no verdict.
- An episode has exactly one post house, and each of its reports has the same one. One that has a
  report isn't deleted.
- A spec isn't edited, or deleted once a report names it.

Postgres doesn't check the result, the flag or the filer of a report that another program adds, that
it supersedes the report that it should, or that one which is marked as superseded has a successor.

**Only tested:**
- A valid report is filed as it was sent, by whoever sent it, and the limits that are looked up are
  its version's. It gets 201, and an exact repeat gets 200, even if eight are sent at once.
- A verdict is the one that the reviewer chose, on the report that they named.
- A session can't read, file or review once it has ended, whether by signing out, a new password, a
  new invitation, age or its owner's leaving, even after a restart or a new sign-in. Those ended by
  signing out, a new password or leaving are also tried on another copy of the server.
- Signing in ends no session below the ceiling, and one that it ends there can't read or file. A person
  with 1,000 sessions reads a history in under a tenth of a second.
- A read of reports that's still waiting when its session ends is refused. NOTES.md says when a write
  that's waiting can still be saved.
- A disabled administrator is refused by every route, and can't finish a request that was waiting.
  One administrator is always left, even if two disable each other at once on two servers.
- An invitation's code works once, for seven days, and not after a newer one, or after its owner or
  the administrator who made it has been disabled, even if that's at the same moment.
- With the settings for deploying, a stranger's wrong passwords don't keep someone at another address
  from signing in. The test imitates the proxy's headers.
- Each role reaches only its own routes, and each post house only its own episodes. No reply shows
  it another's, though gaps in ids show how much the others deliver (NOTES.md).
- Histories are loaded and saved whole when people file and review at once, or the server crashes.
- Replies, the list of flagged reports and the spreadsheet show what's stored.
- Readiness, its counts, its filter and its spreadsheet follow what's stored, and each reply shows one
  moment. A mixer's never shows or counts another post house's episodes.
- Setting what a season requires leaves its reports as they were. Of two lists that are sent at once,
  even to two servers, one stays whole.
- A move changes only that episode's post house, and a refused one changes nothing. Of two moves at
  once, even on two servers, one stays. Of a move and a first report at once, only one happens.
- A removal takes just that episode out of every reply, and a refused one changes nothing. Of a removal
  and a first report at once, even on two servers, only one happens.
- The limits on bodies, pages, numbers, required specs, titles, names of post houses, versions, notes
  and levels.
- The example at the top of this page prints what it shows.

`stet prove` checks the proofs, and `stet test --scripts` runs the tests, which need `psql` and `curl` too.
