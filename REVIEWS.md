# Reviews

## 7 January 2027, at 8d3c1b4
Two bugs, both about idempotency keys when the machine's clock is wrong. With a right clock I found
none.

**Tried on the built program, with no fault found:** 30,000 random steps against a plain record of
each caller; 12,000 keyed reports and refunds, each sent twice by racing clients, through 12 kills;
30 keyed reports a second for 14 minutes; 8,000-byte keys; strangers, and the front end on the
maintainer's routes; odd bodies, times and `WINDOW`s; every Unicode character in a name; data files
cut short, linked, in use by another server, and from before limits; a flood on a 4 KB sketch (under
4 MB); and slow/largest.py. I moved the clock in scenes, which run the committed `main`.

### Bugs
1. **A retry under its key is applied twice if the clock has stepped ahead.** With `FREE_LIMIT=10`,
   report 11 for ann, refund 2 for her with key a, and report 9 for bo with key b. Kill the server,
   and start it at once with the clock an hour ahead, as after a reboot with a wrong hardware clock.
   Send both keyed requests again.
   - *Right:* ann has `counted` 9 and `estimate` 9, and bo gets his first answer, `allowed` true
     with `counted` 9. Seconds have passed, README.md allows ten minutes, and rules 5 and 16 in
     NOTES.md make no exception for the clock. Nor does README.md's list of what a wrong one does.
   - *Seen:* ann has 7 and 7, so her estimate is below her true count. Bo gets `allowed` false with
     `counted` 18, having made 9 calls. The refund also comes off twice with no restart, if the
     clock is an hour ahead for two minutes and is put right before the retry.
2. **Keys that were made while the clock was ahead hold their places until it catches up.** With
   `FREE_LIMIT=10` and `RETRY_KEYS=2`, put the clock 72 hours ahead, report with keys a and b, and
   put it right. Wait two hours, restart, and wait two more. Report 500 for cy with a new key.
   - *Right:* 200 with `allowed` false, as it is if the clock never moves. README.md says that each
     key is held for ten minutes.
   - *Seen:* 429 with `allowed` true, and cy has no count. A keyed refund gets 429 too. There was
     room again once I moved the clock on by 72 hours. At README.md's 30 keyed reports a second, a
     clock that's ahead for about 11 minutes would use up the default 20,000 keys.

### Known gaps that can hurt, for the owner to decide
I saw each of these. `FREE_LIMIT` is 10 unless it says otherwise.

1. **An `estimated` caller's refund changes nothing, and that does more than get them listed
   sooner** (the first open question in NOTES.md).
   - It can unblock someone else. With `LIST_PLACES=1`, report 11 for a scraper, who is refused.
     Then report 1 and refund 1 for bo, 22 times, as in an outage. Bo has no calls, but takes the
     place, and tops `/heaviest` with `estimate` 21. The scraper is served 40 more times.
   - It brings a refusal forward. With the defaults, a caller with 799 refunded calls is then served
     1,000 times, and one with none 1,799 times. Nobody is refused within their limit, but the
     ticket's "never counts toward a refusal" can be read as ruling this out.
2. **A late refund can come off the wrong window** (the second open question). In the afternoon,
   report 9 for ann, restart with `WINDOW=12h`, report 11, and refund the first 9. She has
   `estimate` 2 after 11 calls in this window, and is served again.
3. **With the keys full, a blocked caller is served.** With `RETRY_KEYS=1` used up and a limit of 0,
   every keyed report gets 429 with `allowed` true, and isn't counted. One report without a key
   stops that, but refunding it starts it again.
4. **A full list lets a scraper run on.** With `LIST_PLACES=1` and a listed caller at 1,000, another
   is served 2,009 times.
5. **A clock that's briefly ahead has lasting effects.** One report at a day ahead put two days'
   calls in one window, so ann was refused on her first call of the second day. One at three days
   ahead ended a block that had more than a day to run.
6. **Some names can't be blocked, sponsored or looked up,** as README.md says. One that it doesn't
   list is U+FFFD by itself, which gets 404.
