// The stored data. Each change is synced to disk before its response is sent.
import settings
import server/http { Request, Response, SignedIn }
import server/saved_state { Tx }
import server/store
import ./meter { Meter }
import ./plan { Plan }
import ./sketch

pub type State { meter: Meter = Meter() }
pub State is store.Tables

pub const database = saved_state.Database<State>.new()

// Makes a route's change to the meter, in the window that has the present time.
pub fn write(
  request: Request,
  by: SignedIn<Text>,
  change: pure fn(edit Meter, Plan) -> Response,
) -> Response {
  plan = settings.Given<Plan>.get()
  key = sketch.new_key()
  database.write(request, by, (state, tx) => {
    state.meter.advance(tx.now, plan, key)
    change(edit state.meter, plan)
  })
}

pub State is saved_state.Stored {
  fn rules(_before: State, _after: State, edit _tx: Tx) {}
}
