// One buoy, its cleaning visits, which cut its time in the sea into spans, and its lone checks.
import server/store
import ./measures { Family, Reading, Salinity, Window }
import ./rejection { Rejection }

const max_visits = 10_000

// So that no family can stop the others from reporting a cleaning.
const max_visits_per_family = max_visits / 2

const max_checks = 10_000
const max_checks_per_family = max_checks / 2

// The sea's salinity beside the buoy, measured by hand. There's none if the family had no meter.
pub data HandCheck { at: Moment, salinity: Salinity? }

// The sensor is cleaned between the two checks, and may be out of the water then.
pub data Visit { reporter: Family, before: HandCheck, after: HandCheck } where before.at < after.at

// A hand measurement with no cleaning.
pub data LoneCheck { reporter: Family, at: Moment, salinity: Salinity }

// The time from one visit to the next, including both ends.
pub data Span {
  start: Moment,
  opening: HandCheck?,  // The hand check at `start`. The launch has none.
  closing: HandCheck?,  // The hand check before the next cleaning, once that's reported.
}

// Whether the launch opens it, and not a cleaning.
pub fn Span.is_first(self) -> Bool { @opening is none }

pub fn Span.contains(self, at: Moment) -> Bool {
  @start <= at and if @closing is some(check) { at <= check.at } else { true }
}

// A span's first and last readings.
pub data Ends { first: Reading, last: Reading }

pub type Buoy {
  pub readonly owner: Family,
  pub readonly launched: Moment,
  pub readonly visits: List<Visit> = [],
  pub readonly checks: List<LoneCheck> = [],
}
  // Visits come after the launch, in order of time, and never overlap.
  claim every visit in @visits { @launched < visit.before.at }
  claim every i in 1..@visits.size { @visits[i - 1].after.at < @visits[i].before.at }

  // Lone checks are in order of time too, but may be from before the launch or during a visit.
  claim every i in 1..@checks.size { @checks[i - 1].at < @checks[i].at }

pub Buoy is store.Row

// Any two visits are in order, and not just those that are next to each other.
proof fn in_order(visits: [Visit]) {
  require every i in 1..visits.size { visits[i - 1].after.at < visits[i].before.at }

  claim every i in 0..visits.size {
    every j in 0..i { visits[j].after.at < visits[i].before.at }
  }

  if visits.size > 1 { in_order(visits[..visits.size - 1]) }
}

proof fn checks_in_order(checks: [LoneCheck]) {
  require every i in 1..checks.size { checks[i - 1].at < checks[i].at }

  claim every i in 0..checks.size {
    every j in 0..i { checks[j].at < checks[i].at }
  }

  if checks.size > 1 { checks_in_order(checks[..checks.size - 1]) }
}

pub spec fn Buoy.has_same_reports(self, other: Buoy) -> Bool {
  @launched == other.launched
    and (every visit: Visit { @visits.has(visit) == other.visits.has(visit) })
    and every check: LoneCheck { @checks.has(check) == other.checks.has(check) }
}

// A buoy keeps no trace of the order in which its reports came.
pub proof fn reports_decide_buoy(buoy: Buoy, other: Buoy) {
  require buoy.has_same_reports(other)

  claim buoy.visits == other.visits and buoy.checks == other.checks

  // Each list is sorted, so its members decide it.
  same_members_sorted(buoy.visits, other.visits, (a, b) => a.before.at < b.before.at)
  same_members_sorted(buoy.checks, other.checks, (a, b) => a.at < b.at)
}

pub fn Buoy.new(owner: Family, launched: Moment) -> Buoy { Buoy { owner, launched } }

// A later launch time hides the readings before it, so a different one has to be meant as a mend.
pub fn Buoy.set_launch(edit self, family: Family, launched: Moment, may_mend: Bool) {
  spec is_possible = family == old @owner
    and every visit in old @visits { launched < visit.before.at }

  claim succeeds == (is_possible and (may_mend or launched == old @launched))
  claim (fails Rejection.conflict) == (is_possible and not may_mend and launched != old @launched)
  claim @launched == if succeeds { launched } else { old @launched }
  claim @owner == old @owner and @visits == old @visits and @checks == old @checks

  if family != @owner { fail Rejection.owner }
  if @visits.first() is some(first) and first.before.at <= launched { fail Rejection.order }
  if launched != @launched and not may_mend { fail Rejection.conflict }
  @launched = launched
}

// Visits may be reported in any order. A report that's sent again is accepted, and changes nothing.
pub fn Buoy.add_visit(edit self, visit: Visit) {
  claim if succeeds { @visits.has(visit) }
  claim every earlier in old @visits { @visits.has(earlier) }
  claim every other in @visits { other == visit or (old @visits).has(other) }
  claim @owner == old @owner and @launched == old @launched and @checks == old @checks
  claim if fails or (old @visits).has(visit) { @visits == old @visits }

  // A visit that could have happened is never refused, while there's room.
  spec is_possible = (old @launched) < visit.before.at and every other in old @visits {
    other.after.at < visit.before.at or visit.after.at < other.before.at
  }

  spec has_room = old @visits.size < 10_000
    and (old @visits).count(other => other.reporter == visit.reporter) < 5_000

  claim succeeds == ((old @visits).has(visit) or (is_possible and has_room))

  if @visits.has(visit) { return }
  if visit.before.at <= @launched { fail Rejection.order }
  index = @visits_begun_before(visit.before.at)
  if index > 0 and @visits[index - 1].after.at >= visit.before.at { fail Rejection.overlap }
  if index < @visits.size and @visits[index].before.at <= visit.after.at { fail Rejection.overlap }
  reported = @visits.count(other => other.reporter == visit.reporter)
  if @visits.size >= max_visits or reported >= max_visits_per_family { fail Rejection.full }
  @visits.insert(index, visit)
}

// Takes back a visit that was reported wrongly. It's named by the time of its first check.
pub fn Buoy.withdraw_visit(edit self, family: Family, begun: Moment) {
  claim every visit in old @visits {
    if visit.reporter != family or visit.before.at != begun { @visits.has(visit) }
  }

  claim succeeds
    == any visit in old @visits { visit.reporter == family and visit.before.at == begun }
  claim if succeeds {
    every visit in @visits { visit.before.at != begun }
  }

  claim every visit in @visits { (old @visits).has(visit) }
  claim @owner == old @owner and @launched == old @launched and @checks == old @checks
  claim if fails { @visits == old @visits }

  proof in_order(@visits)
  index = @visits.find_where(visit => visit.before.at == begun) else fail Rejection.missing
  if @visits[index].reporter != family { fail Rejection.owner }
  _ = @visits.remove(index)
}

// Checks may be reported in any order. One that's sent again is accepted, and changes nothing.
pub fn Buoy.add_check(edit self, check: LoneCheck) {
  claim if succeeds { @checks.has(check) }
  claim every earlier in old @checks { @checks.has(earlier) }
  claim every other in @checks { other == check or (old @checks).has(other) }
  claim @owner == old @owner and @launched == old @launched and @visits == old @visits
  claim if fails or (old @checks).has(check) { @checks == old @checks }

  // While there's room, only another lone check at the same time stands in its way.
  spec is_free = every other in old @checks { other.at != check.at }
  spec has_room = old @checks.size < 10_000
    and (old @checks).count(other => other.reporter == check.reporter) < 5_000

  claim succeeds == ((old @checks).has(check) or (is_free and has_room))

  index = @checks_before(check.at)
  if @checks.get(index) is some(other) and other.at == check.at {
    if other == check { return }
    fail Rejection.conflict
  }

  reported = @checks.count(other => other.reporter == check.reporter)
  if @checks.size >= max_checks or reported >= max_checks_per_family { fail Rejection.full }
  @checks.insert(index, check)
}

pub fn Buoy.withdraw_check(edit self, family: Family, at: Moment) {
  claim every check in old @checks {
    if check.reporter != family or check.at != at { @checks.has(check) }
  }

  claim succeeds == any check in old @checks { check.reporter == family and check.at == at }
  claim if succeeds {
    every check in @checks { check.at != at }
  }

  claim every check in @checks { (old @checks).has(check) }
  claim @owner == old @owner and @launched == old @launched and @visits == old @visits
  claim if fails { @checks == old @checks }

  proof checks_in_order(@checks)
  index = @checks.find_where(check => check.at == at) else fail Rejection.missing
  if @checks[index].reporter != family { fail Rejection.owner }
  _ = @checks.remove(index)
}

pub fn Buoy.checks_during(self, span: Span) -> [LoneCheck] {
  require span.contains(span.start)

  claim every check in result { span.contains(check.at) and @checks.has(check) }
  claim every check in @checks {
    if span.contains(check.at) { result.has(check) }
  }

  claim every i in 0..result.size {
    every j in 0..i { result[j].at < result[i].at }
  }

  closing = span.closing else return @checks[@checks_before(span.start)..]
  @checks[@checks_before(span.start)..@checks.partition_point(check => check.at <= closing.at)]
}

fn Buoy.checks_before(self, at: Moment) -> Int {
  claim 0 <= result <= @checks.size
  claim every i, check in @checks { (i < result) == (check.at < at) }

  @checks.partition_point(check => check.at < at)
}

fn Buoy.visits_begun_before(self, at: Moment) -> Int {
  claim 0 <= result <= @visits.size
  claim every i, visit in @visits { (i < result) == (visit.before.at < at) }

  @visits.partition_point(visit => visit.before.at < at)
}

// Returns the span that follows this many visits.
pub fn Buoy.span(self, index: Int) -> Span {
  require 0 <= index <= @visits.size

  claim result.is_first() == (index == 0)
  claim result.closing == if index < @visits.size { some(@visits[index].before) } else { none }
  claim if index == 0 {
    result.start == @launched and result.opening is none
  } else {
    result.start == @visits[index - 1].after.at and result.opening == @visits[index - 1].after
  }

  closing = @visits.get(index)?.before
  if index == 0 { return Span { start: @launched, opening: none, closing } }
  opening = @visits[index - 1].after
  Span { start: opening.at, opening, closing }
}

// Returns every span that has some of the window's time, and perhaps one more.
pub fn Buoy.spans_during(self, window: Window) -> List<Span> {
  claim every at: Moment {
    if window.from <= at < window.to and @span_at(at) is some(span) { result.has(span) }
  }

  claim every i in 0..result.size {
    every j in 0..i { result[j].start < result[i].start }
  }

  var spans = List<Span>()
  (first, last) = (@visits_begun_before(window.from), @visits_begun_before(window.to))
  for index in first..last + 1 {
    invariant spans.size == index - first
    invariant every i in first..index { spans[i - first] == @span(i) }

    spans.push(@span(index))
  }

  spans
}

pub spec fn Buoy.is_unchecked_since(self, at: Moment) -> Bool {
  (every visit in @visits { visit.before.at < at or visit.before.salinity is none })
    and every check in @checks { check.at < at }
}

// Whether the sensor was cleaned between these two times, with a side that wasn't measured.
pub fn Buoy.was_cleaned_unmetered(self, from: Moment, to: Moment) -> Bool {
  require from <= to

  claim result == @has_dash_between(from, to)

  @visits[@visits_begun_before(from)..@visits_begun_before(to)].any(visit => {
    visit.after.at <= to and (visit.before.salinity is none or visit.after.salinity is none)
  })
}

// Whether a visit with a `-` lies wholly between these two times.
pub spec fn Buoy.has_dash_between(self, from: Moment, to: Moment) -> Bool {
  any visit in @visits {
    from <= visit.before.at
      and visit.after.at <= to
      and (visit.before.salinity is none or visit.after.salinity is none)
  }
}

// Whether the span runs from the launch or a visit to the next visit, if there's been one.
pub spec fn Buoy.has_span(self, span: Span) -> Bool {
  is_opened = match span.opening {
    none => span.start == @launched
    some(hand) => any visit in @visits { visit.after.at == span.start and visit.after == hand }
  }

  is_opened
    and (span.closing is none or any visit in @visits { span.closing == visit.before })
    and every visit in @visits {
      visit.after.at <= span.start or (span.closing is some(check) and check.at <= visit.before.at)
    }
}

// Returns none if the sensor was out of the water, before its launch or while it was being cleaned.
pub fn Buoy.span_at(self, at: Moment) -> Span? {
  claim (result is none)
    == (at < @launched or any visit in @visits { visit.before.at < at < visit.after.at })
  claim if result is some(span) {
    (span.closing is none) == every visit in @visits { visit.before.at < at }
  }

  claim if result is some(span) { span.contains(at) and @has_span(span) }

  // Only the visits on either side of a time have any say in its span.
  claim every index in 0..=@visits.size {
    if @span(index).contains(at) { result == @span(index) }
  }

  span = @span(@visits_begun_before(at))
  if span.start <= at { span } else { none }
}
