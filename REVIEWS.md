# Reviews

## 7 January 2027, at 8d3c1b4
Two bugs, both about idempotency keys when the machine's clock is wrong. With a right clock I found
none.

**Tried on the built program, with no fault found:** 30,000 random steps against a plain record of
each caller; 12,000 keyed reports and refunds, each sent twice by racing clients, through 12 kills;
30 keyed reports a second for 14 minutes; 8,000-byte keys; strangers, and the front end on the
maintainer's routes; odd bodies, times and `WINDOW`s; every Unicode character in a name; data files
cut short, linked, in use by another server, and from before limits; a flood on a 4 KB sketch (under
4 MB); and slow/largest.py. I moved the clock in scenes, which run the committed `main`.

### Bugs
1. **A retry under its key is applied twice if the clock has stepped ahead.** With `FREE_LIMIT=10`,
   report 11 for ann, refund 2 for her with key a, and report 9 for bo with key b. Kill the server,
   and start it at once with the clock an hour ahead, as after a reboot with a wrong hardware clock.
   Send both keyed requests again.
   - *Right:* ann has `counted` 9 and `estimate` 9, and bo gets his first answer, `allowed` true
     with `counted` 9. Seconds have passed, README.md allows ten minutes, and rules 5 and 16 in
     NOTES.md make no exception for the clock. Nor does README.md's list of what a wrong one does.
   - *Seen:* ann has 7 and 7, so her estimate is below her true count. Bo gets `allowed` false with
     `counted` 18, having made 9 calls. The refund also comes off twice with no restart, if the
     clock is an hour ahead for two minutes and is put right before the retry.
2. **Keys that were made while the clock was ahead hold their places until it catches up.** With
   `FREE_LIMIT=10` and `RETRY_KEYS=2`, put the clock 72 hours ahead, report with keys a and b, and
   put it right. Wait two hours, restart, and wait two more. Report 500 for cy with a new key.
   - *Right:* 200 with `allowed` false, as it is if the clock never moves. README.md says that each
     key is held for ten minutes.
   - *Seen:* 429 with `allowed` true, and cy has no count. A keyed refund gets 429 too. There was
     room again once I moved the clock on by 72 hours. At README.md's 30 keyed reports a second, a
     clock that's ahead for about 11 minutes would use up the default 20,000 keys.

### Known gaps that can hurt, for the owner to decide
I saw each of these. `FREE_LIMIT` is 10 unless it says otherwise.

1. **An `estimated` caller's refund changes nothing, and that does more than get them listed
   sooner** (the first open question in NOTES.md).
   - It can unblock someone else. With `LIST_PLACES=1`, report 11 for a scraper, who is refused.
     Then report 1 and refund 1 for bo, 22 times, as in an outage. Bo has no calls, but takes the
     place, and tops `/heaviest` with `estimate` 21. The scraper is served 40 more times.
   - It brings a refusal forward. With the defaults, a caller with 799 refunded calls is then served
     1,000 times, and one with none 1,799 times. Nobody is refused within their limit, but the
     ticket's "never counts toward a refusal" can be read as ruling this out.
2. **A late refund can come off the wrong window** (the second open question). In the afternoon,
   report 9 for ann, restart with `WINDOW=12h`, report 11, and refund the first 9. She has
   `estimate` 2 after 11 calls in this window, and is served again.
3. **With the keys full, a blocked caller is served.** With `RETRY_KEYS=1` used up and a limit of 0,
   every keyed report gets 429 with `allowed` true, and isn't counted. One report without a key
   stops that, but refunding it starts it again.
4. **A full list lets a scraper run on.** With `LIST_PLACES=1` and a listed caller at 1,000, another
   is served 2,009 times.
5. **A clock that's briefly ahead has lasting effects.** One report at a day ahead put two days'
   calls in one window, so ann was refused on her first call of the second day. One at three days
   ahead ended a block that had more than a day to run.
6. **Some names can't be blocked, sponsored or looked up,** as README.md says. One that it doesn't
   list is U+FFFD by itself, which gets 404.

## 7 January 2027, a second look, at cb6f6a2
Two more bugs, both with a small memory limit and a large setting. I found none with the default
sizes. The code hasn't changed since the review above, so its findings still stand.

**Tried on the built program, with no fault found:** 11,000 names made of slashes, dots and percent
escapes; 300,000 requests on 256 connections across 1 s windows; the data folder's size at 19,000
reports a second, and after the sizes are lowered; 200,000 keys expiring together, and keys that
expire while the server is down; ten SIGTERMs under load; data files with a flipped bit, missing, or
removed or replaced while in use (the server refuses to write or to start, though after a move it
first answered one more report); data from the first stored format; a million one-call visitors on
4 KB and 16 KB sketches; and the default sizes in 32 MB of memory.

### Bugs
1. **With a large sketch and little memory, metering stops for good at the third window.** Start
   with `STET_MEMORY=64M`, `SKETCH_KB=16384` and `WINDOW=100s`, and give a caller a limit of 0. In
   each of two windows, report 200 calls for each of 400,000 callers. Report for anyone in the third.
   (`stet doc SERVER-DEFAULTS.memory` says that a container's limit acts as `STET_MEMORY` does. I
   didn't try one.)
   - *Right:* 200, in a new window, with `allowed` false for the blocked caller. The size is one
     that README.md allows, and it names no need for memory. The server started, took all 800,000
     reports, and on a restart logs that its data and code use 9 MB of the 64.
   - *Seen:* every report gets 507 `over_memory` with no `allowed`, so a front end that follows
     README.md serves everyone, blocked or not. `PUT /limits/NAME` gets 507 too, while `/healthz`
     and `/crowding` still get 200. It was the same a window later, after a restart, and after a
     restart with `SKETCH_KB=1024`. It ended when I raised the memory limit.
   - With 100,000 one-call visitors in each window it fails in the same way, but a restart clears
     it. I saw no failure with 128M, or with `SKETCH_KB=8192` and 200,000 one-call visitors.
2. **If the retry keys fill memory before they reach `RETRY_KEYS`, refused callers are served.**
   Start with `STET_MEMORY=128M` and `RETRY_KEYS=400000`, and report 2,000 for a scraper. Within ten
   minutes send 340,000 reports, each with a new UUID as its key, and every hundredth for the scraper.
   - *Right:* each of the scraper's answers has `allowed` false. Rule 9 in NOTES.md says so "however
     full the retry keys are".
   - *Seen:* from about 271,000 keys, or 450 reports a second, keyed reports mostly get 507 `memory`
     with no `allowed`. That was 662 of the scraper's 3,400, and a blocked caller got it too. Reports
     without a key still got 200 and `allowed` false, but README.md only says to resend after a 429.

### Known gaps that can hurt, for the owner to decide
I saw each of these, and the review above has six more.

1. **Keys go by a token's name, which README.md doesn't say.**
   - A retry through a second front end is applied twice. With `FREE_LIMIT=10` and tokens named web1
     and web2, report 9 for bo with key b through each. He's refused at `counted` 18. A refund comes
     off twice in the same way.
   - Tokens with one name share `RETRY_KEYS`, though README.md gives it for "one token". If the
     maintainer's has the front end's name, and its keys are full, her keyed `PUT /limits/NAME` gets
     429.
2. **Late refunds are slow until a window's first report, and hold that report up.** With
   `SKETCH_KB=16384` and `LIST_PLACES=10000`, fill two windows. As the third begins, 1,000 refunds
   for the second took 36 s to get their 409s, against 0.1 s after a report. A report that was sent
   with 300 of them waited 3.7 s. With the default sizes, those were 2.4 s and 0.2 s.
