// The routes that show the maintainer who is calling, and how crowded the tables are.
import error
import json { Json }
import server/http { Request, Staff, WithSlashes }
import server/verbs { Verbs }
import ./meter { Meter }
import ./paths
import ./plan { Places }
import ./reads
import ./sketch { Count, Crowding }
import ./usage { Caller, Tier, Usage }
import ./window { Window }

pub fn add_routes(edit router: http.Router<Text>) {
  router.read("GET /callers/:caller*", show_caller)
  router.read("GET /heaviest", show_heaviest)
  router.read("GET /crowding", show_crowding)
}

type Which = current | previous
data InWindow is http.Query { window: Which = :current }

fn chosen(meter: Meter, which: Which) -> read Window {
  match which {
    :current => meter.current()
    :previous if meter.previous().has_times() => meter.previous()
    :previous => fail error.new(404, code: "no_previous_window")
  }
}

data CallerUsage is Json { caller: Caller, tier: Tier, counted: Count, estimate: Count }

fn CallerUsage.new(caller: Caller, usage: Usage) -> CallerUsage {
  CallerUsage { caller, tier: usage.tier, counted: usage.counted, estimate: usage.estimate }
}

fn show_caller(
  _: Staff<Text>,
  request: Request,
  caller: WithSlashes,
  query: InWindow,
) -> CallerUsage {
  name = paths.caller_to_find(caller)
  reads.read(request, about: name, (meter, _) => {
    CallerUsage(name, chosen(meter, query.window).usage(name))
  })
}

type RowCount = Int where 1 <= it <= 1000
data TopInWindow { window: Which = :current, max_rows: RowCount = 20 }
TopInWindow is http.Query { max_rows as "limit" }

data Heaviest is Json { starts: Moment, ends: Moment, callers: List<CallerUsage> }

fn show_heaviest(_: Staff<Text>, request: Request, query: TopInWindow) -> Heaviest {
  reads.read(request, (meter, _) => {
    shown = chosen(meter, query.window)
    callers = shown.heaviest(query.max_rows).map(((caller, usage)) => CallerUsage(caller, usage))
    Heaviest { starts: shown.starts, ends: shown.ends, callers }
  })
}

data ListUse { places: Places, used: Size }
data Tables is Json { starts: Moment, ends: Moment, sketch: Crowding, list: ListUse }

fn show_crowding(_: Staff<Text>, request: Request, query: InWindow) -> Tables {
  reads.read(request, (meter, plan) => {
    shown = chosen(meter, query.window)
    Tables {
      starts: shown.starts,
      ends: shown.ends,
      sketch: shown.sketch.crowding(plan.near_limit),
      list: ListUse { places: shown.places, used: shown.listed_count() },
    }
  })
}
