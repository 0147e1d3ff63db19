// The calls of one stretch of time: a sketch for the crowd, an exact list for the few callers who
// appear to be near the limit, and an exact count for each sponsor and each caller with a limit of
// their own. This file has what's stored and how it's read, and its parts have the changes.
part window/times, window/counting, window/sponsors, window/limits
part window/reopening, window/resuming, window/specs

import server/store
import ./plan { NearLimit, Places, Plan, WindowLength }
import ./sketch { Count, HashKey, Sketch }
import ./usage { Caller, Calls, OwnLimit, Tier, Usage, limit_carried_to }

data Tally {
  counted: Count = 0,   // the calls since the tally began
  estimate: Count = 0,  // those, and the caller's estimate until then
  crowd: Count = 0,     // how much of that earlier estimate a stranger would have had too
}

// How heavy the caller is. In a crowded sketch an estimate is mostly other people's calls, so
// comparing estimates would put whoever came last above those who really call the most.
fn Tally.weight(self) -> Count { max(@estimate - @crowd, @counted) }

fn Tally.add(edit self, calls: Calls) {
  @counted += calls
  @estimate += calls
}

fn Tally.take_off(edit self, calls: Calls) {
  @counted = max(@counted - calls, 0)
  @estimate = max(@estimate - calls, 0)
}

fn Tally.usage(self, tier: Tier) -> Usage { Usage { tier, counted: @counted, estimate: @estimate } }

data ByWeight { weight: store.Index<Int> }

ByWeight is store.Indexes<Caller, Tally> {
  fn add_keys(edit self, _caller: Caller, tally: Tally) { @weight.add(tally.weight()) }
}

type Tallies = store.Table<Caller, Tally, store.InMemory, ByWeight>

data Limited { limit: OwnLimit, tally: Tally = Tally {} }

fn Limited.usage(self) -> Usage { Usage { ..@tally.usage(:limited), own_limit: @limit } }

ByWeight is store.Indexes<Caller, Limited> {
  fn add_keys(edit self, _caller: Caller, row: Limited) { @weight.add(row.tally.weight()) }
}

pub type Window {
  pub readonly starts: Moment = Moment.epoch(),
  pub readonly ends: Moment = Moment.epoch(),
  pub readonly sketch: Sketch = Sketch(),
  pub readonly places: Places = 1,
  listed: Tallies = store.Table(),
  sponsors: Tallies = store.Table(),  // Every sponsor has a row, even before they call.
  limited: store.Table<Caller, Limited, store.InMemory, ByWeight> = store.Table(),  // So do these.
}

pub Window is store.Tables

pub fn Window.new() -> Window { Window {} }

pub fn Window.usage(self, caller: Caller) -> Usage {
  if @sponsors.get(caller) is some(tally) { return tally.usage(:sponsor) }
  if @limited.get(caller) is some(row) { return row.usage() }
  if @listed.get(caller) is some(tally) { return tally.usage(:listed) }
  Usage { tier: :estimated, counted: 0, estimate: @sketch.estimate(caller) }
}

pub fn Window.weight(self, caller: Caller) -> Count {
  claim @usage(caller).counted <= result

  @tally(caller).weight()
}

// Returns what's known of the caller's calls, wherever they're counted.
fn Window.tally(self, caller: Caller) -> Tally {
  @sponsors.get(caller)
    else @limited.get(caller)?.tally
    else @listed.get(caller)
    else @new_tally(caller)
}

// Returns the tally that a caller who is only in the sketch would begin with.
fn Window.new_tally(self, caller: Caller) -> Tally {
  Tally { estimate: @sketch.estimate(caller), crowd: @sketch.crowd_around(caller) }
}

pub fn Window.is_within_size(self) -> Bool {
  @sketch.stored_pages() <= @sketch.page_count and @listed.size() <= @places
}

pub fn Window.listed_count(self) -> Size {
  claim result == @listed.entries().size

  @listed.size()
}

// Returns up to `max_rows` exactly counted callers who have called, heaviest first.
pub fn Window.heaviest(self, max_rows: Size) -> List<(Caller, Usage)> {
  callers = top_of(@listed.all_by(it => it.weight), max_rows)
    + top_of(@sponsors.all_by(it => it.weight), max_rows)
    + top_of(@limited.all_by(it => it.weight), max_rows)
  var ranked = callers.map(caller => (copy caller, @usage(caller)))
  ranked.retain(((_, usage)) => usage.estimate > 0)
  ranked.sort_by(((caller, _)) => -@weight(caller))
  ranked.truncate(max_rows)
  ranked
}

fn top_of<Row: Copy + Owned>(
  take lightest_first: store.Iter<Caller, Row, store.InMemory, store.ByIndex<Int>>,
  max_rows: Size,
) -> List<Caller> {
  lightest_first.reversed().limit(max_rows).keys()
}
