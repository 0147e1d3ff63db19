# Notes

## Open questions
None.

## What must always hold
A refunded call counts as never made, here and in README.md. The front end is believed about which
calls it's refunding, as it is about those that it reports.

1. I'm never refused on an estimate: only when more calls of mine than my limit were counted exactly
   in this window. That's the free limit, unless I have one of my own.
2. An estimate is never below the number of calls that the caller really made in the window.
3. However many anonymous callers come, they never take more space than I configured.
4. As a sponsor, each of my calls is counted exactly, and none is refused.
5. A report that was answered is never lost, and a retry under its key within ten real minutes
   isn't counted twice, whatever the clock says. README.md gives the limits of that.
6. Only my front end and I can report or refund calls. Only I can see who is calling, name a
   sponsor, or see or change a caller's own limit.
7. As a listed caller, I keep my place and my exact count for the window, unless the list is full
   and someone twice as heavy needs it. If I'm made a sponsor or given a limit, I bring the count
   along, and free the place.
8. Each window has a new, secret hash key, so nobody can work out names that share my counters.
9. Whatever leaves no room for a key, a caller who is exactly counted over their limit is told no,
   and a report that gets 429 refuses nobody else and changes no count.
10. A window is cut short only by a `WINDOW` that's shorter than it, and then it keeps every count,
    and I keep every sponsor, and every limit that hasn't lapsed.
11. With a limit of my own, I'm refused just when my exact count is over it, however crowded the
    sketch and the list are.
12. Setting, changing or removing a limit lowers no estimate, and changes nobody else's exact count.
13. A limit lasts until I remove it, make the caller a sponsor, or a new window starts at or after
    its `until`. It's then gone for good.
14. Nobody is both a sponsor and limited.
15. A call that was refunded never counts toward a refusal.
16. A refund that was answered is never lost, and a retry under its key isn't taken off twice, as
    in rule 5.
17. A refund changes nobody else's counts, and nobody's tier, place or limit. One that fails changes
    no count, and if the server can't tell whether it was saved, the error is `unsure`.
18. No front end can use up my keys, or be given my answers, whatever its token's name.
19. With settings that the server accepts, lack of memory never stops a new window from beginning.

## Other rules
- Windows are fixed, and don't slide. One begins at a multiple of its length since 1970, so a daily
  one begins at midnight UTC. After `WINDOW` is changed, the first one may be shorter, so that it
  doesn't overlap the last.
- `WINDOW` is compared with the current window's own length, from its `starts` to its `ends`. One
  that's too long is cut short as the server starts, so going back to the old `WINDOW` doesn't undo
  that. If that can't be saved, the server still starts, and the next report, refund or change of
  sponsors or limits does it. If the clock is then before the window's start, its `starts` becomes
  that time too.
- Sponsors have no limit on their calls.
- Calls that were only estimated never count toward a refusal. So a new heavy caller gets extra
  calls, and more if the list is full.
- The configured size bounds the tables, and the store's journal has its own allowance. A smaller
  size applies from the next window.
- If the clock is set back a little, the later reading is believed, and calls go on counting in the
  current window. If it's set back to more than that window's length before its start, the next
  report, refund or change of sponsors or limits ends the window. A running server ignores a step
  back of up to a minute.
- If a window ends while the clock is in the previous one, as when a wrong clock is put right, the
  two change places. The calls that were made meanwhile stay in the window that counted them.
- If that previous window is longer than `WINDOW`, it can't carry on. It's discarded for a new one,
  and the one that was current is kept, in case it's the latest reading that's wrong.
- A window that carries on takes the latest sponsors and limits, as if each difference were made
  then. It isn't a new window, so no `until` is looked at.
- Refused calls are counted too. A report of several calls is allowed or refused as a whole.
- Callers' names are compared byte for byte, so the front end has to spell each one the same way.
- A name that can't be sent in a path is metered, but can't be looked up, sponsored or limited.
  The front end has to encode such names.
- When the exact list is full, a newcomer takes the place of the lightest caller, but only if
  they're at least twice as heavy, as README.md defines it. Otherwise they stay estimated, and aren't
  refused. A caller who loses their place keeps their estimate, but their exact count begins again.
- A sponsor's count is exact from the moment that they're named. Calls that were only estimated
  before that stay in their estimate until the window ends.
- When a sponsorship ends, the calls made under it don't count toward a refusal, and the caller's
  exact count begins again.
- A limited caller's count is exact from when the limit is set. A listed one brings their count
  along, and an estimated one keeps their estimate and begins at 0. A changed limit keeps the counts.
- When a limit is removed, the caller keeps their estimate, and their exact count begins again.
- Making a limited caller a sponsor keeps their counts. If there's no room for another sponsor, they
  keep their limit.
- `PUT /limits/NAME` is refused first for a bad name or body, then for a sponsor, and then for there
  being 1,000 other limits. An `until` of null means none, and one that isn't after the present
  moment is a bad body.
- A limit whose `until` has passed still applies, and is one of the 1,000, until its window ends.
- A limit that lapsed only because the clock strayed ahead is gone for good too. It's missing from
  the window that carries on when the clock is put right, and has to be set again.
- Reads show a limit as lapsed at once, but that's only saved with the new window's first report,
  refund or change. If the clock is set back or `WINDOW` is changed before then, the limit is judged
  by the window that does begin.
- A refund isn't matched to a report. It comes off `counted` and `estimate` alike, even if the calls
  were made before the exact count began, and what's left over is no credit for later calls.
- A refund leaves an `estimated` caller's estimate as it was, and still gets 204. Lowering their
  shared counters could break rule 2 for someone else.
- A late refund from a window that was cut short comes off the new one, if that has the same
  `resets_at`, as when `WINDOW` goes from 24h to 12h in the afternoon.
- A refund never lowers the sketch. So when a caller's exact count ends, their estimate can again
  include refunded calls that they made before it began.
- A refund makes a listed caller lighter, so a newcomer may then take their place. A caller whose
  estimate it takes below `NEAR_LIMIT` isn't listed from their first call in the next window.
- `resets_at` is compared as a time, so it may be written with any offset. A refund is refused first
  for a bad body, then for its key, and then for its window.
- If the window that a new one replaces has more than about 250 rows, the write that begins the new
  one first clears it in steps, and other writes wait. If it's then interrupted, or names one
  sponsor too many, the old window is lost all the same. That only shows if the clock is set back.
- The previous window is the last other one in which anything was saved, so it skips idle ones.
- With a full disk, only a report that has a key gets 429. Any other write gets 507.
- An `idempotency-key` is known for as long as it holds its place, which is until the first sweep
  after its ten minutes. There's one every ten seconds. A retry doesn't extend that time.
