// The stored data, and the rules that every change to it has to follow.
import server/saved_state
import server/store
import ./buoys { Buoy }
import ./measures { Family, Name }
import ./rejection { Rejection }

const max_buoys = 1_000

pub type State { pub readonly buoys: store.Table<Name, Buoy> = store.Table(max_rows: max_buoys) }

pub State is store.Tables

pub const database = saved_state.Database<State>.new()

pub fn State.new() -> State { State {} }

pub State is saved_state.Stored {
  fn rules(_before: State, _after: State, edit _tx: saved_state.Tx) {}
}

pub fn State.launch_buoy(edit self, family: Family, name: Name, launched: Moment) {
  if @buoys.update(name, buoy => buoy.set_launch(family, launched)) { return }
  if @buoys.size() >= max_buoys { fail Rejection.full }
  @buoys.insert(name, Buoy(family, launched))
}
