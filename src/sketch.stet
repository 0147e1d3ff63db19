// A count-min sketch: shared counters that give an upper bound on each caller's calls, and keep no
// names.
//
// It's split into pages, each a small sketch of its own. A caller's hash picks one page, and one
// counter in each of that page's rows, so that a call rewrites just one row of the store.
import json { Json }
import siphash
import server/store

const rows = 4
const columns = 32

pub type Count = Int where it >= 0
pub type HashKey = [u8; 16]

// A page's counters take 1 KiB.
pub const max_pages = 16_384
pub type PageCount = Int where 1 <= it <= max_pages

data Page { counters: [[Count; columns]; rows] = [[0; columns]; rows] }

type Column = Int where 0 <= it < columns

// Where a caller's counters are.
data Spot { page: Int, columns: [Column; rows] }

pub type Sketch {
  // It's secret, so that nobody can choose names that share another caller's counters.
  key: HashKey = [0; 16],
  pub readonly page_count: PageCount = 1,
  pages: store.Table<Int, Page> = store.Table(),  // A page that's all zeros isn't stored.
}

pub Sketch is store.Tables

pub fn Sketch.new() -> Sketch { Sketch {} }

// There's no page but those numbered from 0 up to `page_count`.
pub spec fn Sketch.fits(self) -> Bool {
  every number: Int { @pages.row(number) is none or 0 <= number < @page_count }
}

pub spec fn Sketch.has_hash_key(self, key: HashKey) -> Bool { @key == key }

pub fn new_hash_key() -> HashKey {
  var key: HashKey = [0; 16]
  for at, byte in Random.bytes(16) { key[at] = byte }
  key
}

// Forgets every call, and takes a new size and key.
pub fn Sketch.reset(edit self, page_count: PageCount, key: HashKey) {
  claim @fits() and @page_count == page_count and @has_hash_key(key)
  claim every caller: Text { @estimate(caller) == 0 }

  @pages.clear()
  @page_count = page_count
  @key = key
}

// Forgets the calls on up to `max_rows` pages, for a sketch that's about to be reset.
pub fn Sketch.drop_pages(edit self, max_rows: Size) {
  claim @page_count == old @page_count
  claim if (old self).fits() { @fits() }

  _ = @pages.remove_range(:all, max_rows)
}

pub fn Sketch.stored_pages(self) -> Size {
  claim result == @pages.entries().size
  claim if @fits() { result <= @page_count } by {
    pigeonhole_in_range(@pages.entries(), entry => entry.0, 0, @page_count)
  }

  @pages.size()
}

pub fn Sketch.estimate(self, caller: Str) -> Count {
  spot = locate(caller, @key, @page_count)
  page = @pages.get(spot.page) else return 0
  page.lowest(spot.columns)
}

// Returns how much of an estimate the crowd explains: the average for someone on this caller's page
// who hasn't called, measured at the same spots as in `crowding`.
pub fn Sketch.crowd_around(self, caller: Str) -> Count {
  page = @pages.get(locate(caller, @key, @page_count).page) else return 0
  var total: Count = 0
  for column in 0..columns { total += page.lowest([column; rows]) }
  total / columns
}

// Makes the caller's estimate at least `count`. Counters that are high enough already are left
// alone ("conservative update"), which crowds the others less than adding to all four would.
pub fn Sketch.raise(edit self, caller: Str, count: Count) {
  claim @page_count == old @page_count
  claim if (old self).fits() { @fits() }
  claim @estimate(caller) == max((old self).estimate(caller), count)
  claim every other: Text { @estimate(other) >= (old self).estimate(other) }

  spot = locate(caller, @key, @page_count)
  var page = @pages.get(spot.page) else Page {}
  page.raise(spot.columns, count)
  @pages.put(spot.page, page)
}

// The last two fields are about a caller who hasn't called yet, and whose estimate should be 0.
pub data Crowding is Json {
  counters: Int,
  used: Int,  // how many counters aren't 0
  mean_overestimate: F64,
  share_near_limit: F64,  // the chance, from 0 to 1, that they already appear near the limit
}

// Measures the overestimates at as many spots as a row has counters. A caller is as likely to hash
// to one of those as to any other.
pub fn Sketch.crowding(self, near_limit: Int) -> Crowding {
  var used = 0, overestimates = 0.0, near = 0
  for stored in @pages.all() {
    page = stored.value()
    for row in page.counters { used += row.count(counter => counter > 0) }
    for column in 0..columns {
      estimate = page.lowest([column; rows])
      overestimates += F64(estimate)
      if estimate >= near_limit { near += 1 }
    }
  }

  spots = @page_count * columns
  Crowding {
    counters: spots * rows,
    used,
    mean_overestimate: overestimates / F64(spots),
    share_near_limit: F64(near) / F64(spots),
  }
}

fn locate(caller: Str, key: HashKey, page_count: PageCount) -> Spot {
  hash = Int(siphash.siphash(key, caller) >> 1)
  Spot {
    page: (hash >> 20) % page_count,
    columns: [
      hash % columns,
      (hash >> 5) % columns,
      (hash >> 10) % columns,
      (hash >> 15) % columns,
    ],
  }
}

fn Page.lowest(self, at: [Column; rows]) -> Count {
  min(min(@counters[0][at[0]], @counters[1][at[1]]), min(@counters[2][at[2]], @counters[3][at[3]]))
}

fn Page.raise(edit self, at: [Column; rows], count: Count) {
  for row in 0..rows {
    @counters[row][at[row]] = max(@counters[row][at[row]], count)
  }
}
