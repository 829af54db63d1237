// The stored data, and the rules that every change to it has to follow.
import server/saved_state
import server/store
import ./buoys { Buoy, Ends, Span }
import ./measures { Family, Name, Reading, Salinity, Window }
import ./plots { Plot }
import ./rejection { Rejection }

const max_buoys = 1_000
const max_plots = 50_000

// Neither is ever removed, so no family may take all of the room.
const max_buoys_per_family = max_buoys / 2
const max_plots_per_family = max_plots / 2

data StoredReading { raw: Salinity }
type ReadingWalk = store.Iter<(Name, Moment), StoredReading, store.OnDisk>

pub data BuoyIndexes { owner: store.Index<Text> }
pub data PlotIndexes { owner: store.Index<Text> }

pub BuoyIndexes is store.Indexes<Name, Buoy> {
  fn add_keys(edit self, _name: Name, buoy: Buoy) { @owner.add(Text(buoy.owner)) }
}

pub PlotIndexes is store.Indexes<Name, Plot> {
  fn add_keys(edit self, _name: Name, plot: Plot) { @owner.add(Text(plot.owner)) }
}

pub type Buoys = store.Table<Name, Buoy, store.InMemory, BuoyIndexes>
pub type Plots = store.Table<Name, Plot, store.InMemory, PlotIndexes>

pub type State {
  pub readonly buoys: Buoys = store.Table(max_rows: max_buoys),
  pub readonly plots: Plots = store.Table(max_rows: max_plots),
  readings: store.Table<(Name, Moment), StoredReading, store.OnDisk> = store.Table(),
}

pub State is store.Tables

pub const database = saved_state.Database<State>.new()

pub fn State.new() -> State { State {} }

pub State is saved_state.Stored {
  // This runs after every change, and nothing is saved if a rule is broken.
  fn rules(before: State, after: State, edit tx: saved_state.Tx) {
    readings_are_fixed = after.readings.all_old_rows(before.readings, _ => false)
    kept_readings = tx.keeps_rule("a raw reading is never changed or removed", readings_are_fixed)
    proved require kept_readings
  }
}

// ## Buoys

pub fn State.buoy(self, name: Name) -> Buoy { @buoys.get(name) else fail Rejection.missing }

pub fn State.launch_buoy(edit self, family: Family, name: Name, launched: Moment, may_mend: Bool) {
  if @buoys.update(name, buoy => buoy.set_launch(family, launched, may_mend)) { return }
  owned = @buoys.count_by(it => it.owner, Text(family))
  if @buoys.size() >= max_buoys or owned >= max_buoys_per_family { fail Rejection.full }
  @buoys.insert(name, Buoy(family, launched))
}

pub fn State.edit_buoy(edit self, name: Name, make_edit: fn(edit Buoy) fails Rejection) {
  if not @buoys.update(name, buoy => make_edit(edit buoy)) { fail Rejection.missing }
}

// ## Plots

pub fn State.plot(self, name: Name) -> Plot { @plots.get(name) else fail Rejection.missing }

pub fn State.set_plot(edit self, name: Name, plot: Plot) {
  claim if succeeds and (old @plots).get(name) is some(earlier) { earlier.owner == plot.owner }

  if not @buoys.has(plot.buoy) { fail Rejection.missing }
  match @plots.get(name) {
    some(earlier) => if earlier.owner != plot.owner { fail Rejection.owner }
    none => {
      owned = @plots.count_by(it => it.owner, Text(plot.owner))
      if @plots.size() >= max_plots or owned >= max_plots_per_family { fail Rejection.full }
    }
  }

  @plots.put(name, plot)
}

// ## Readings

pub spec fn State.keeps_readings_of(self, before: State) -> Bool {
  every key: (Name, Moment) {
    if before.readings.row(key) is some(stored) { @readings.row(key) == stored }
  }
}

pub spec fn State.has_same_readings(self, other: State) -> Bool {
  identical(@readings, other.readings)
}

// What the buoy's sensor read at that time, if that's stored.
pub spec fn State.raw_at(self, buoy: Name, at: Moment) -> Salinity? {
  @readings.row((buoy, at))?.raw
}

pub spec fn State.has_reading(self, buoy: Name, reading: Reading) -> Bool {
  @raw_at(buoy, reading.at) == reading.raw
}

// A datagram may arrive twice, so a reading that's already there is accepted.
pub fn State.add_reading(edit self, buoy: Name, reading: Reading) {
  claim @keeps_readings_of(old self)
  claim if succeeds { @has_reading(buoy, reading) }
  claim @readings.differs_only_at(old @readings, (buoy, reading.at))
  claim identical(self, State { ..old self, readings: @readings })
  claim if fails { identical(self, old self) }

  // It's refused only if there's no such buoy, or a different reading has that time.
  spec earlier = (old self).raw_at(buoy, reading.at) else reading.raw

  claim succeeds == (@buoys.row(buoy) is not none and earlier == reading.raw)

  if not @buoys.has(buoy) { fail Rejection.missing }
  match @readings.get((buoy, reading.at)) {
    some(stored) => if stored.raw != reading.raw { fail Rejection.conflict }
    none => @readings.insert((buoy, reading.at), StoredReading { raw: reading.raw })
  }
}

// Whether these are all of the buoy's readings in the window, and no others, in order of time.
pub spec fn State.lists_readings(self, buoy: Name, window: Window, readings: [Reading]) -> Bool {
  (every reading in readings {
    window.from <= reading.at < window.to and @has_reading(buoy, reading)
  })
    and (every at: Moment {
      if window.from <= at < window.to and @raw_at(buoy, at) is not none {
        any reading in readings { reading.at == at }
      }
    })
    and every i in 0..readings.size {
      every j in 0..i { readings[j].at < readings[i].at }
    }
}

// Whether these are the buoy's first and last readings in the span, or it has none there.
pub spec fn State.are_ends(self, buoy: Name, span: Span, ends: Ends?) -> Bool {
  match ends {
    none => every at: Moment { not span.contains(at) or @raw_at(buoy, at) is none }
    some(Ends { first, last }) => span.contains(first.at)
      and @has_reading(buoy, first)
      and span.contains(last.at)
      and @has_reading(buoy, last)
      and every at: Moment {
        if span.contains(at) and @raw_at(buoy, at) is not none { first.at <= at <= last.at }
      }
  }
}

// Returns the readings in order of time. Fails if there are more than `limit`.
pub fn State.readings_in(self, buoy: Name, window: Window, limit: Size) -> List<Reading> {
  claim if succeeds { @lists_readings(buoy, window, result) }

  var found = List<Reading>()
  for row in @readings.all().under(buoy).from((buoy, window.from)).before((buoy, window.to)) {
    invariant every reading in found {
      window.from <= reading.at < window.to and @has_reading(buoy, reading)
    }

    // Each of the window's readings has been found, or is still to come after those that have.
    invariant every at: Moment {
      if window.from <= at < window.to and @readings.row((buoy, at)) is not none {
        _rest.rows_left().has((buoy, at)) or any reading in found { reading.at == at }
      }
    }

    invariant every key: (Name, Moment) {
      if _rest.rows_left().has(key) {
        every reading in found { reading.at < key.1 }
      }
    }

    invariant every i in 0..found.size {
      every j in 0..i { found[j].at < found[i].at }
    }

    prove row.key().0 == buoy
    prove every key: (Name, Moment) {
      if _rest.rows_left().has(key) { key.0 == buoy }
    }

    prove every key: (Name, Moment) {
      if _rest.rows_left().has(key) { row.key() <= key }
    }

    if found.size == limit { fail Rejection.long }
    found.push(Reading { at: row.key().1, raw: row.value().raw })
  }

  found
}

// Returns none if the buoy has no readings in the span.
pub fn State.ends_of(self, buoy: Name, span: Span) -> Ends? {
  claim @are_ends(buoy, span, result)

  first = try first_reading(@readings_during(buoy, span))
  last = try @last_reading_in(buoy, span)
  Ends { first, last }
}

pub fn State.last_reading_in(self, buoy: Name, span: Span) -> Reading? {
  claim if result is some(last) { span.contains(last.at) and @has_reading(buoy, last) }
  claim every at: Moment {
    if span.contains(at) and @raw_at(buoy, at) is not none {
      result is some(last) and at <= last.at
    }
  }

  first_reading(@readings_during(buoy, span).reversed())
}

fn State.readings_during(self, buoy: Name, span: Span) -> ReadingWalk {
  claim not result.has_started and result.plan.is_exact and not result.plan.is_reversed
  claim not result.plan.is_limited
  claim identical(result.rows_left(), result.plan.rows)
  claim every key: (Name, Moment) {
    result.plan.rows.get(key)
      == if key.0 == buoy and span.contains(key.1) { @readings.row(key) } else { none }
  }

  since_start = @readings.all().under(buoy).from((buoy, span.start))
  if span.closing is some(check) { since_start.through((buoy, check.at)) } else { since_start }
}

fn first_reading(take walk: ReadingWalk) -> Reading? {
  proved require not walk.has_started and walk.plan.is_exact and not walk.plan.is_limited
  proved require identical(walk.rows_left(), walk.plan.rows)

  spec plan = (old walk).plan
  claim if result is none {
    every key: (Name, Moment) { not plan.rows.has(key) }
  }

  claim if result is some(reading) {
    any buoy: Name {
      plan.rows.get((buoy, reading.at))?.raw == reading.raw and every key: (Name, Moment) {
        if plan.rows.has(key) { not plan.has_before(key, (buoy, reading.at)) }
      }
    }
  }

  row = try walk.next()
  Reading { at: row.key().1, raw: row.value().raw }
}

pub fn State.latest_reading(self, buoy: Name) -> Reading? {
  first_reading(@readings.all().under(buoy).reversed())
}
