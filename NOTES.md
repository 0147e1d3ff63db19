# Notes

## Open questions
None.

## What must always hold
A refunded call counts as never made, here and in README.md. The front end is believed about which
calls it's refunding, as it is about those that it reports.

1. A caller is never refused on an estimate, or for a call that was refunded. They're refused only
   when more calls than their limit were counted exactly in this window. With a limit of their own,
   they always are then, however crowded the sketch and the list are.
2. An estimate is never below the number of calls that the caller really made in the window.
3. However many anonymous callers come, they never take more space than was configured.
4. A sponsor has no limit. Each of their calls is counted exactly, and none is refused.
5. A report or a refund that was answered is never lost, and a retry under its key within ten real
   minutes isn't applied twice, whatever the clock says. README.md gives the limits of that. A
   refund that fails changes no count, and if the server can't tell whether it was saved, the error
   is `unsure`.
6. Only the front end and the maintainer can report or refund calls. Only the maintainer can see who
   is calling, name a sponsor, or see or change a caller's own limit. No front end can use up her
   retry keys, or be given her answers, whatever its token's name.
7. A listed caller keeps their place and their exact count for the window, unless the list is full
   and someone twice as heavy needs it. If they're made a sponsor or given a limit, they bring the
   count along, and free the place.
8. Each window has a new, secret hash key, so nobody can work out names that share a caller's
   counters.
9. Whatever leaves no room for a report's retry key, a caller who is exactly counted over their
   limit is told no. A report that gets 429 refuses nobody else, and changes no count.
10. A window is cut short only by a `WINDOW` that's shorter than it. It then keeps every count, and
    the next one has every sponsor, and every limit that hasn't lapsed.
11. A limit lasts until the maintainer removes it or makes the caller a sponsor, or a new window
    starts at or after its `until`. It's then gone for good.
12. Neither a refund nor setting, changing or removing a limit changes anyone else's exact count. A
    refund changes no other estimate either, and nobody's tier, place or limit. The other three
    lower no estimate.
13. With settings that the server accepts, lack of memory never stops a new window from beginning.

## Other rules
These are the ones that neither SPEC.md nor README.md gives.

### Counting
- Refused calls are counted too. A report of several calls is allowed or refused as a whole.
- Callers' names are compared byte for byte, so the front end has to spell each one the same way.
- Calls that were only estimated before a caller was made a sponsor or given a limit stay in their
  estimate until the window ends.
- A caller who loses their place on the list, or whose sponsorship ends, keeps their estimate, but
  their exact count begins again.

### Windows and the clock
- A window begins at a multiple of its length since 1970. After `WINDOW` is changed, the first one
  may begin later, so that it doesn't overlap the last.
- The previous window is the last other one in which anything was saved, so it skips idle ones.
- `WINDOW` is compared with the current window's own length, from its `starts` to its `ends`. One
  that's too long is cut short as the server starts, so going back to the old `WINDOW` doesn't undo
  that. If that can't be saved, the server still starts, and the next write does it. If the clock is
  then before the window's start, its `starts` becomes that time too.
- If the clock is set back to more than the current window's length before its start, the next write
  ends the window. A running server ignores a step back of up to a minute.
- When the previous window carries on, as when a wrong clock is put right, the two change places.
  The calls that were made meanwhile stay in the window that counted them. The one that carries on
  takes the latest sponsors and limits as if each difference were made then, and looks at no
  `until`.
- If the previous window is too long to carry on, it's discarded for a new one. The one that was
  current is kept, in case it's the latest reading of the clock that's wrong.
- If the window that a new one replaces has more than about 250 rows, the write that begins the new
  one first clears it in steps, and other writes wait. If it's then interrupted, or names one
  sponsor too many, the old window is lost all the same. That only shows if the clock is set back.

### Callers' own limits
- `PUT /limits/NAME` is refused first for a bad name or body, then for a sponsor, and then for there
  being 1,000 other limits. An `until` of null means none.
- A limit whose `until` has passed is one of the 1,000 until its window ends.
- Reads show a limit as lapsed at once, but that's only saved with the new window's first write. If
  the clock is set back or `WINDOW` is changed before then, the limit is judged by the window that
  does begin.
- A limited caller who can't be made a sponsor, for lack of room, keeps their limit.

### Refunds
- A refund comes off `counted` even if its calls were made before the exact count began, and what's
  left over is no credit for later calls.
- A refund never lowers the sketch. So when a caller's exact count ends, their estimate can again
  include refunded calls that they made before it began.
- A refund makes a listed caller lighter, so a newcomer may then take their place. A caller whose
  estimate it takes below `NEAR_LIMIT` isn't listed from their first call in the next window.
- `resets_at` is compared as a time, so it may be written with any offset. A refund is refused first
  for a bad body, then for its key, and then for its window.

### Retry keys
- With a full disk, only a report that has a key gets 429. Any other write gets 507.
- A key is known for as long as it holds its place, which is until the first sweep after its ten
  minutes. There's one every ten seconds. A retry doesn't extend that time.
