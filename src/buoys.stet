// One buoy.
import server/store
import ./measures { Family }
import ./rejection { Rejection }

pub type Buoy { pub readonly owner: Family, pub readonly launched: Moment }

pub Buoy is store.Row

pub fn Buoy.new(owner: Family, launched: Moment) -> Buoy { Buoy { owner, launched } }

// Mends a launch time that was reported wrongly.
pub fn Buoy.set_launch(edit self, family: Family, launched: Moment) {
  claim if succeeds { family == old @owner }

  if family != @owner { fail Rejection.owner }
  @launched = launched
}
