# Fixed-size free tier

This is an HTTP service that meters a free tier. It's for the maintainer of a service that has too
many anonymous callers to keep a record of each. Your front end reports each call, and is told
whether to serve it. Any number of callers are counted in a fixed amount of disk space, and nobody
is refused on an estimate.

Calls go into a count-min *sketch*, a table of shared counters that may overestimate but never
underestimates. A caller who appears to be near the free limit moves to a bounded exact *list*, and
is refused only once more calls than the limit have been counted there. Sponsors, and callers who
have a limit of their own, are always counted exactly.

Counts begin again in each *window*, which by default is a day from midnight UTC. Each window has
its own sketch and list, and two windows are kept. Those who were heavy in the last one are listed
from their first call, if there's room.

## Running it
Build the server, make a token for yourself and one for your front end, and start it. It keeps its
data in the folder data/. Run all of this page's examples in one shell.

    stet build
    export MAINTAINER_TOKENS=me:$(openssl rand -hex 16) FRONT_END_TOKENS=web:$(openssl rand -hex 16)
    web="authorization: Bearer ${FRONT_END_TOKENS#*:}" me="authorization: Bearer ${MAINTAINER_TOKENS#*:}"
    tmp/main &
    curl -s --retry 5 --retry-connrefused 127.0.0.1:8080/healthz

Then report some calls, as your front end would.

    curl -H "$web" 127.0.0.1:8080/calls --json '{"caller": "203.0.113.7", "calls": 900}'

The answer looks like this.

    {"allowed":true,"tier":"listed","counted":900,"estimate":900,"free_limit":1000,"resets_at":"2027-01-08T00:00:00.000Z"}

The caller made at least `counted` calls in the window that ends at `resets_at`, and at most
`estimate`. Their `tier` says how they're counted, and is `estimated`, `listed`, `sponsor` or
`limited`.

**Refuse a caller only on `"allowed":false`.** An error status is about the report, and not about
them. If your front end retries reports, read [Retrying a request](#retrying-a-request) first, or
they may be counted twice.

As the maintainer, you can name a sponsor, who is never refused, and see the heaviest callers and
how crowded the tables are.

    curl -H "$me" -X PUT 127.0.0.1:8080/sponsors/acme
    curl -H "$me" 127.0.0.1:8080/heaviest
    curl -H "$me" 127.0.0.1:8080/crowding

## Routes
| Route | What it does |
|-|-|
| `POST /calls` | Counts `calls` (1 to 1,000,000, and 1 by default) for `caller` (1 to 128 bytes) |
| `POST /refunds` | Takes `calls` off `caller`'s counts, in the window that ends at `resets_at` |
| `GET /callers/NAME` | Shows one caller's counts. Write a slash in a name as %2F |
| `GET /heaviest?limit=20` | Shows up to 1,000 listed callers, limited ones and sponsors, heaviest first |
| `GET /crowding` | Shows how full the sketch and the list are |
| `GET /sponsors` | Lists the sponsors |
| `PUT`, `DELETE /sponsors/NAME` | Begins or ends a sponsorship. There may be 10,000 |
| `GET /limits` | Lists the callers' own limits by name, each with its `until` and this window's `counted` |
| `PUT`, `DELETE /limits/NAME` | Sets or removes a caller's own limit. There may be 1,000 |
| `GET /healthz` | Says that the server is up, and needs no token |

A front end's token can only report and refund calls. `/callers/NAME`, `/heaviest` and `/crowding`
take `window=previous`.

## Settings
Each of these is an environment variable.

| Setting | Default | Meaning |
|-|-|-|
| `MAINTAINER_TOKENS`, `FRONT_END_TOKENS` | required | `name:token` pairs, with commas between. No token may be in both |
| `FREE_LIMIT` | 1000 | Free calls in a window |
| `NEAR_LIMIT` | 80% of that | The estimate at which a caller is listed |
| `WINDOW` | 24h | A window's length |
| `SKETCH_KB` | 1024 | A window's sketch, at 128 counters to the KB, up to 16384 |
| `LIST_PLACES` | 1000 | A window's exact list, up to 10000 |
| `RETRY_KEYS` | 20000 | The retry keys that one token's name may hold, each for ten minutes. Past that, a report or refund with a new key gets 429 and changes no count |
| `HOST`, `PORT`, `DATA` | 127.0.0.1, 8080, data | Where it listens, and its data folder |

**Shortening `WINDOW` starts everyone afresh.** If it's shorter than the current window, that one
ends at once, and becomes the previous window with all of its counts. The new one has the same
sponsors, and the limits that haven't lapsed, and runs to the next multiple of `WINDOW`.

Any other `WINDOW` applies from the next window, as does a new `SKETCH_KB` or `LIST_PLACES`. The two
that are already stored keep their size until they're replaced. A new `FREE_LIMIT` applies at once.

## Watching the callers and the tables
A caller is as heavy as their estimate, less the part that a brand-new caller would have had too.
That is never less than `counted`. It sets the order of `/heaviest`, and who keeps a place on a full
list.

In `/crowding`, `mean_overestimate` is the estimate that a brand-new caller starts with, and
`share_near_limit` is the chance that they already appear near the limit. Both come from a sample
of the counters. If they climb, raise `SKETCH_KB`. If the list is full, raise `LIST_PLACES`, since a
caller who isn't on it is never refused, unless they have a limit of their own.

## Blocking a caller, or giving them more
A caller's own limit takes the place of `FREE_LIMIT`, and may be 0 to 1,000,000,000. So 0 blocks
them.

    curl -H "$me" -X PUT 127.0.0.1:8080/limits/203.0.113.7 --json '{"limit": 0}'
    curl -H "$me" -X PUT 127.0.0.1:8080/limits/10.0.0.0%2F8 --json '{"limit": 5000, "until": "2100-01-01T00:00:00.000Z"}'
    curl -H "$me" 127.0.0.1:8080/limits
    curl -H "$me" -X DELETE 127.0.0.1:8080/limits/203.0.113.7

They're counted exactly from then on, and from their first call in later windows, and take no place
on the list. Their `tier` is `limited`, and the `free_limit` in their answers is their own. A listed
caller brings their exact count along, and an estimated one begins at 0. Changing a limit keeps the
count, and removing it begins the count again.

Each `PUT` replaces both the limit and the `until`, which is optional, and gets 400 unless it's in
the future. A limit never lapses within a window. It's left out of the first new one that starts at
or after its `until`, and is then gone for good.

A sponsor can't have a limit, and gets 409 `is_sponsor`. Making a limited caller a sponsor keeps
their counts, and removes the limit. With 1,000 limits, another name gets 409 `too_many_limits`.

## Refunding calls that weren't served
If the front end reports a call and then fails to serve it, it can give the call back. `caller` and
`calls` are as in a report, and `resets_at` comes from the report's answer.

    answer=$(curl -s -H "$web" 127.0.0.1:8080/calls --json '{"caller": "203.0.113.7", "calls": 2}')
    resets_at=$(echo "$answer" | sed 's/.*"resets_at":"\([^"]*\)".*/\1/')
    curl -i -H "$web" -H "idempotency-key: $(openssl rand -hex 16)" 127.0.0.1:8080/refunds \
      --json '{"caller": "203.0.113.7", "calls": 2, "resets_at": "'"$resets_at"'"}'

| Answer | What the front end can expect |
|-|-|
| 204 | The refund is saved, and those calls never count toward a refusal. A caller who is back under their limit is served again |
| 400 | The body is bad |
| 409 `wrong_window` | `resets_at` isn't the end of the current window. Drop the refund, since a window's calls don't count against the next one's limit |
| 409 `key_reused` | The key was used for another request, such as the report. Give a refund a key of its own |
| 429 | There's no room for the key, as refunds and reports share `RETRY_KEYS`. Try again later, or send it just once without a key |

A refund that fails changes no count. But one that gets no answer, or the error `unsure`, may have
been saved. So if you retry refunds, send each with an `idempotency-key`, and retry within ten
minutes, or it may be taken off twice.

For a listed, limited or sponsored caller, `counted` and `estimate` both fall by `calls`, stopping
at 0. They keep their tier, and their place or limit, but aren't in `/heaviest` while both are 0.

**An `estimated` caller's estimate doesn't fall,** though the answer is still 204. Their counters
are shared, so lowering them could underestimate someone else. Those calls can get the caller listed
sooner, but a refusal still needs more unrefunded calls than the limit.

The meter keeps no record of single calls, so it believes a refund. Send one only for calls whose
report got 200, and only once, or it takes off calls that were served.

## Retrying a request
Send each request that you might retry with a *retry key* of its own, in an `idempotency-key`
header. A retry under that key gets the first answer, and changes nothing. So this counts just one
call.

    for try in 1 2; do
      curl -H "$web" -H 'idempotency-key: report-41' 127.0.0.1:8080/calls --json '{"caller": "ann"}'
    done

### How long a key lasts
**A key lasts for ten minutes of the server's running time,** whatever the clock says. Those are
timed by a stopwatch that runs only while the server does. So a retry within ten real minutes gets
the first answer and changes nothing, through any restart or wrong clock. The limits of that are:
- After ten minutes of running time, a retry is a new request, and is applied again.
- Time that the server spends stopped doesn't count, and each restart can lose up to ten seconds
  more. So after a long stop, keys still hold their places for the rest of their ten minutes, and
  are still known. Never use one key for two requests.
- Keys that an earlier release saved still expire by the machine's clock, so keep that right for
  the ten minutes after you upgrade. They don't count toward `RETRY_KEYS`, and until they expire,
  they take about 300 bytes each on top of what [Memory](#memory) allows for.

### Whose a key is
**Front ends' keys go by the token's name,** since two front ends may choose the same key for
different calls. So front ends that retry each other's requests need tokens with one name, and then
share `RETRY_KEYS`. Maintainers' keys go by name too, but are never shared with a front end's.

### When there's no room for a key
The default `RETRY_KEYS` is enough for about 30 reports with keys a second. A report that has no
room for its key gets 429 and isn't counted, whether it's `RETRY_KEYS`, memory or the disk that ran
out. **Obey `allowed` in that answer too.** It's false if the caller is listed or limited and was
already over their limit in this window, whatever the report's own `calls` were.

    {"error":"too_many","message":"too_many","allowed":false}

Send that report once more without a key to get it counted. Otherwise a caller who isn't yet over
the limit is served until there's room for keys again.

## What to watch out for
- Windows are fixed, so a caller can use one allowance just before a window ends, and the next just
  after. Sponsors have no limit at all.
- Calls that were only estimated never count toward a refusal. With the defaults, a new heavy caller
  gets up to 799 extra calls while the list has room. If it's full, they aren't refused until
  they're twice as heavy as someone on it, and have then passed the limit there.
- When the clock goes back a little, the later reading is believed. So a clock that strays into
  tomorrow begins tomorrow's window early, and the rest of today is counted in it too.
- A clock that strays past a limit's `until` can make it lapse early. It doesn't come back when the
  clock is put right.
- A blocked caller's first call in a window is served if its report has no room for its key, as are
  the rest until one is counted. Resending the report without a key prevents that.
- A shorter `WINDOW` can begin a window with the same `resets_at` as the one that it cut short. A
  refund that was still on its way is then taken off the new one.
- A name with a control character, or with a part that looks like `.` or `..` (as in `a/../b`,
  `a\..\b` or `..;`), is metered, but gets 400 in a path. The name U+FFFD, by itself, is metered
  too, but gets 404 in a path. So those can't be looked up, sponsored or blocked. If your callers
  can have such names, have the front end encode them, for example in base64url.

## Disk space
The stored rows take at most `SKETCH_KB` for each of the two windows, plus about 200 bytes for each
place, sponsor and limit in each, plus about 100 for each retry key. The store also keeps a
journal, which it compacts as it goes, so allow the data folder 8 MB and twelve times the rows.
That's 38 MB with the defaults, and up to 24 MB more for a front end that uses all of its keys. All
1,000 limits take about 0.4 MB of rows, so allow 5 MB more for them.

A 4 KB sketch stayed under 6 MB through 60,000 callers. With every size at its largest, the folder
stayed under 100 MB, and the report that began a new window took 0.2 s.

Data from earlier releases still opens, but they may not be able to open it afterwards.

## Memory
The server's memory limit is `STET_MEMORY`, or else its container's or the machine's. It won't start
unless that's enough for two full windows, with every sponsor and limit, and it says what to change.

| `SKETCH_KB` | `LIST_PLACES` | To start | With room for the default `RETRY_KEYS` |
|-|-|-|-|
| 1024 | 1000 | 28M | 32M |
| 1024 | 10000 | 38M | 41M |
| 16384 | 1000 | 62M | 65M |
| 16384 | 10000 | 72M | 75M |

That's 24.5 MB, plus 2.3 KB for each of `SKETCH_KB`, plus 1.2 KB for each place, plus 185 bytes for
each key. A stored window keeps its size, so lower the memory only after two windows have begun with
the smaller settings. Stored keys have to fit too.

Keys get the memory that's left, and all tokens share that, so allow `RETRY_KEYS` for each front
end's name. When it's used up, a new key gets 429, but front ends always leave room for 1,000 of the
maintainer's. The server logs a warning as it starts if one name's `RETRY_KEYS` won't fit.

Near the least memory, a large read can get 503. In 32M, with every table and the keys full and
128-byte names, `GET /sponsors` did so 11 times in 20. In 36M it never did.

When a wrong clock is put right, the window that carries on takes the latest sponsors in one write.
If thousands were added or removed meanwhile, that can need up to 20 MB more than the table says.

## What's proved, and what's tested
SPEC.md's three main promises are proved of the meter, which is the code that does the counting.
Nobody is refused on an estimate alone. An estimate is never below the caller's true count for the
window. The sketch and the list never grow beyond their configured sizes. It's also proved that
callers near the limit move to the list if there's a place for them, and that a sponsor is counted
exactly from when they're named.

What the maintainer is shown of the heaviest callers and the crowding is only tested. So are the
HTTP around the meter, who may use it, retry keys, surviving a crash, and the memory and disk space
that the whole server takes. The rest of this section gives the details.

`stet prove --thorough` checks the proofs, and `stet test --thorough --scripts` runs the tests.

### What the proofs assume
The proofs assume that the store and its tables work as documented. A caller's calls, or true count,
are those in the reports that were saved, less each refund that was saved, stopping at 0. So calls
that you serve after a 429 aren't among them, unless you report them again.

### Proved for every history
These hold for every sequence of reports, refunds, sponsorships, limits, restarts, clock readings
and settings. The claims are in src/history.stet.
- An estimate is never below the caller's true count for the window. That holds even if the clock
  leaves the window and comes back, unless two others began meanwhile, it was being cleared for the
  second, or `WINDOW` is now shorter than it.
- A caller is refused only if they really made more calls than their limit in the window, not
  counting those that were refunded, or made as a sponsor. A sponsor is never refused.
- A caller is a sponsor from when they're named until they're removed, and at no other time. Someone
  who has been one for the whole window has exactly their true count.
- A caller has the last limit that they were given, until it's removed, they're made a sponsor, or a
  new window starts at or after its `until`. They have none at any other time.
- A caller with their own limit is refused if their exact count is over it, and never otherwise. If
  they've been limited since the window began, and the clock hasn't left it, that count is all of
  their calls in it.
- From the moment that a caller is listed, sponsored or limited, their count moves by exactly their
  own calls and refunds. That lasts until the window ends, their sponsorship or limit is removed, or
  they're the lightest caller on a full list and a newcomer who is twice as heavy takes their place.
- If the clock is never set back, each call is counted in the window in which it was reported. The
  current window and the previous one both show a `counted` that's no more than the caller's calls
  in that time, and an `estimate` that's no less. That assumes that the clock moves on during a
  restart with a shorter `WINDOW`.
- Before anything is saved in a new window, a read finds the caller that it names, the limits, the
  window's times and the previous window just as a write would (from 1970 to the year 11,000).
- No report is counted in a window that's longer than the present `WINDOW`.
- When a report has no room for its key, the meter says no to a listed or limited caller who is
  already over their limit in this window, and to nobody else.
- A window never stores more counters or listed callers than the largest settings so far allow.
  After the settings are lowered, both windows are within them once two new windows have begun in
  a row.

### Proved of each change
The claims are in src/meter.stet, src/calls.stet, src/refunds.stet, src/sponsors.stet and
src/limits.stet.
- A window ends when the clock reaches its end or is set back as NOTES.md says, or when `WINDOW` is
  shorter than it, and at no other time. It becomes the previous window, unchanged but for its times
  if it was cut short.
- A new window has no calls, the same sponsors and the configured sizes, and ends at the next
  multiple of `WINDOW` (if that's before the year 20,000). It doesn't overlap the last, unless the
  clock was set back.
- The previous window is only cleared once the current one is over, and never if it could carry on.
- If a window ends while the clock is back in the previous one, that one carries on, with its counts
  and the latest sponsors and limits. But if it's longer than `WINDOW`, a new one begins.
- An estimated caller is listed at their next report if their estimate is then at least
  `NEAR_LIMIT`, or was when the previous window ended. But a place has to be free, or they have to
  be twice as heavy as someone who has one. Nobody else gets listed.
- Nobody is more than one of listed, a sponsor and limited.
- A report is counted once, and answered with that caller's counts and limit. A listed or limited
  caller is refused if their exact count is over that limit, and nobody else is refused.
- The meter accepts a refund if its `resets_at` is the end of the current window. Otherwise it
  answers 409 and changes nothing.
- A refund comes off `counted` and `estimate` for a listed, limited or sponsored caller, stopping
  at 0. An estimated caller's counts stay as they were. It changes no tier or limit, nobody else's
  counts, and nothing in the previous window.
- Naming a sponsor succeeds unless there are 10,000 others, keeps their counts, and affects nobody
  else. Removing one succeeds if they're a sponsor, and changes nobody else's exact count.
- Setting a limit succeeds unless its `until` isn't in the future, the caller is a sponsor, or there
  are 1,000 others. It keeps their counts, and affects nobody else. Removing one succeeds if they
  have one, lowers no estimate, and changes nobody else's exact count.

### Proved of every change that's saved
The claims are in src/state.stet.
- No window gets more counters or listed callers than its size. Each write also checks that as it
  runs.
- A window isn't edited while it's the previous one, except to clear it once the current one is
  over.
- Within a window, an estimate falls only as it does in a refund: the caller is counted exactly, and
  that count falls by at least as much, or to 0.
- A window that's ended early keeps every count, sponsor and limit.
- The window that the clock is in is never discarded, unless it's the previous one, and makes way
  for a shorter one or is cleared as above.

### Where the proofs stop
- They're about the meter, and not about HTTP requests. If a retry is saved again, they take it for
  a second report or refund. That a key prevents this is only tested.
- A call belongs to the window that's current when it's reported, so a wrong clock can put two days'
  calls in one.
- A refund is taken at its word, and isn't matched to a report.
- "Heavy" goes by estimates, which can still include refunded calls. So a caller whose calls were
  all refunded can take a refused caller's place on a full list, and that one is then served again.
- A few odd names can't be sent in a path, so they can't be sponsors or limited.

### Only tested
It's proved that whenever a route changes the meter, it uses the name, the calls and the limit that
were sent, and the settings that were read. These are only tested:
- That each route does make its change, and sends the answer as JSON, and how the settings are read.
- Which bodies `PUT /limits/NAME` rejects, which 409 it gives, and that it tests `until` against the
  present time.
- That a report with no room for its key gets 429, has the meter's answer in it, and saves nothing.
- Which bodies `POST /refunds` rejects, that its 409 says `wrong_window`, and that with no room for
  its key it gets 429 and saves nothing.
- That a window which is too long is cut short as the server starts, and not only at the next write.
- What the `GET` routes show, including the heaviest callers, the limits and the crowding figures.
- That estimates are close to the truth, and not merely above it, and that the callers who are taken
  to be heaviest are those who really call the most. In a crowded sketch, a few may be misjudged.
- Who may use each route or read the data folder, and that neither strangers nor the front end can
  see who is calling. The answer to a report does show the front end that caller's counts.
- That each window's hash key is random, and that replies don't depend on it while no counters are
  shared. In a crowded sketch, estimates do show which callers share counters.
- That counts, refunds and limits survive crashes, disk faults, retries and races.
- That the memory which the server asks for is enough. test/least_memory.py fills every table in it.
- That a key lasts ten minutes of running time under any clock, whose it is, and the limit on keys.

The size of the data folder, journal included, is measured by test/flood.py and slow/largest.py, and
isn't enforced.
