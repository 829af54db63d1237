// What a family's request may change. These rules are only for claims, and call none of the code
// that they judge.
import ./buoys { Buoy }
import ./measures { Family, Name }
import ./plots { Plot }
import ./protocol { Command }
import ./state { State }

// Whether a family's command kept every rule below. A new rule goes in this list.
pub spec fn is_within_rights(
  family: Family,
  command: Command,
  before: State,
  after: State,
) -> Bool {
  changes_only_own(family, before, after)
    and changes_only_named(command, before, after)
    and adds_long_visit_only_ashore(command, before, after)
    and moves_launch_only_mending(command, before, after)
    and leaves_room(family, before, after)
}

// Whether everything that differs between two states is this family's own. No reading is.
spec fn changes_only_own(family: Family, before: State, after: State) -> Bool {
  after.has_same_readings(before) and every name: Name {
    may_change_buoy(family, before.buoys.row(name), after.buoys.row(name))
      and may_change_plot(family, before.plots.row(name), after.plots.row(name))
  }
}

spec fn may_change_buoy(family: Family, before: Buoy?, after: Buoy?) -> Bool {
  now = after else return before is none
  was = before else return now.owner == family and now.visits.is_empty() and now.checks.is_empty()
  now.owner == was.owner
    and (now.launched == was.launched or was.owner == family)
    and (every visit in was.visits { visit.reporter == family or now.visits.has(visit) })
    and (every visit in now.visits { visit.reporter == family or was.visits.has(visit) })
    and (every check in was.checks { check.reporter == family or now.checks.has(check) })
    and (every check in now.checks { check.reporter == family or was.checks.has(check) })
}

spec fn may_change_plot(family: Family, before: Plot?, after: Plot?) -> Bool {
  after == before or (after?.owner == family and (before is none or before?.owner == family))
}

// Whether all that the command doesn't name is as it was, even if it's the family's own.
spec fn changes_only_named(command: Command, before: State, after: State) -> Bool {
  every name: Name {
    (after.plots.row(name) == before.plots.row(name)
        or (command is :plot(named, _, _) and named == name))
      and (after.buoys.row(name) == before.buoys.row(name)
        or asks_for_change(command, name, before.buoys.row(name), after.buoys.row(name)))
  }
}

spec fn asks_for_change(command: Command, name: Name, before: Buoy?, after: Buoy?) -> Bool {
  now = after else return false
  was = before else return command is :launch(named, _, _) and named == name
  match command {
    :launch(named, _, _) => named == name and now.visits == was.visits and now.checks == was.checks
    :visit(named, check, _, _) => named == name and differ_by_visit(was, now, check.at)
    :withdraw(named, begun) => named == name and differ_by_visit(was, now, begun)
    :check(named, at, _) | :uncheck(named, at) => named == name and differ_by_check(was, now, at)
    :plot(_, _, _) => false
  }
}

pub spec fn differ_by_visit(buoy: Buoy, other: Buoy, begun: Moment) -> Bool {
  buoy.launched == other.launched
    and buoy.checks == other.checks
    and (every visit in buoy.visits { visit.before.at == begun or other.visits.has(visit) })
    and (every visit in other.visits { visit.before.at == begun or buoy.visits.has(visit) })
}

pub spec fn differ_by_check(buoy: Buoy, other: Buoy, at: Moment) -> Bool {
  buoy.launched == other.launched
    and buoy.visits == other.visits
    and (every check in buoy.checks { check.at == at or other.checks.has(check) })
    and (every check in other.checks { check.at == at or buoy.checks.has(check) })
}

// Whether every visit of over six hours was stored before, or is the one that's reported as ashore.
spec fn adds_long_visit_only_ashore(command: Command, before: State, after: State) -> Bool {
  every name: Name {
    if after.buoys.row(name) is some(now) {
      every visit in now.visits {
        visit.after.at - visit.before.at <= 6h
          or (before.buoys.row(name) is some(was) and was.visits.has(visit))
          or command == :visit(name, visit.before, visit.after, is_ashore: true)
      }
    }
  }
}

// Whether every buoy has the launch time that it had, or the one that's sent for it with `mend`.
spec fn moves_launch_only_mending(command: Command, before: State, after: State) -> Bool {
  every name: Name {
    if before.buoys.row(name) is some(was) and after.buoys.row(name) is some(now) {
      now.launched == was.launched or command == :launch(name, now.launched, may_mend: true)
    }
  }
}

// Whether the family took no more than half of the room for buoys, plots, or any buoy's visits
// or lone checks.
spec fn leaves_room(family: Family, before: State, after: State) -> Bool {
  buoys_of(family, after) <= max(buoys_of(family, before), 500)
    and plots_of(family, after) <= max(plots_of(family, before), 25_000)
    and every name: Name {
      visits_of(family, after, name) <= max(visits_of(family, before, name), 5_000)
        and checks_of(family, after, name) <= max(checks_of(family, before, name), 5_000)
    }
}

spec fn buoys_of(family: Family, state: State) -> Int {
  state.buoys.rows_with(it => it.owner, Text(family)).size()
}

spec fn plots_of(family: Family, state: State) -> Int {
  state.plots.rows_with(it => it.owner, Text(family)).size()
}

spec fn visits_of(family: Family, state: State, name: Name) -> Int {
  buoy = state.buoys.row(name) else return 0
  buoy.visits.count(visit => visit.reporter == family)
}

spec fn checks_of(family: Family, state: State, name: Name) -> Int {
  buoy = state.buoys.row(name) else return 0
  buoy.checks.count(check => check.reporter == family)
}
