# Notes

## Open questions about the spec
- **Which report is current after a resubmission with the same spec version and another duration?**
  It can't supersede the earlier one, and they can't both be current. Here the earlier one stays
  current, and the new one is set aside and flagged. If a reviewer accepts the new one, it becomes
  current and the earlier one is set aside. Neither is superseded.
- **Can a mixer lose a flag by filing the same thing twice?** The spec only flags a resubmission
  that supersedes nothing. Here one is also flagged if the report that it supersedes was set aside,
  or had a flag that no reviewer had dealt with.
- **May a reviewer accept a report that doesn't pass?** Here they may, as a waiver. It still shows
  as not passing.
- **May a leaver sign in again?** The spec only ends their sessions, which would leave them their
  password. Here the same step also shuts the account, until an administrator enables it.
- **What unit is true peak filed in?** The spec gives none, but compares it in tenths. Here it's
  filed as whole tenths of a dBTP, and a fraction is refused and not rounded.

## Rules that must always hold
1. My report is only superseded by one for the same episode, spec version and duration.
2. Any other resubmission is kept as a report of its own, and flagged to the reviewer.
3. An episode never has two current reports for one spec version.
4. A report passes exactly when its integrated loudness is within the target plus or minus the
   tolerance, and its true peak is at or below the ceiling, in whole tenths.
5. A session that has ended never again reads or files a report.
6. What I filed, and what a reviewer decided about it, is never lost or rewritten.
7. Another post house never sees our episodes or reports, or files for them.
