// One buoy.
import server/store

pub type Buoy { pub readonly launched: Moment }

pub Buoy is store.Row

pub fn Buoy.new(launched: Moment) -> Buoy { Buoy { launched } }
