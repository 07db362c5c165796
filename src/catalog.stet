// The school's side of a season, checked and indexed by id.
import graph
import time { Date }
import ./facts
import ./invalid { Invalid }
import ./season { AbsencePolicy, CancellationPolicy, Course, Guide, MakeUpDay, Module, Season }

// Every id that's mentioned inside a Catalog can be found in it.
pub type Catalog {
  pub readonly as_of: Date,
  pub readonly modules: Map<Text, Module>,
  pub readonly guides: Map<Text, Guide>,
  pub readonly cancellation_policies: Map<Text, CancellationPolicy>,
  pub readonly absence_policies: Map<Text, AbsencePolicy>,
  pub readonly courses: Map<Text, Course>,
  pub readonly make_up_days: Map<Text, MakeUpDay>,
  open_runnings: Map<Text, List<Course>>,  // By their series.
  pub readonly source: ProofOnly<Season>,  // What it was made from, for claims to refer to.
}
  claim @as_of == @source.as_of
  claim every id: Text { @courses.get(id) == facts.course_named(@source, id) }
  claim every id: Text {
    @make_up_days.get(id) == facts.make_up_day_named(@source, id)
  }
  claim every id: Text {
    @guides.get(id) == @source.guides.first_where(guide => guide.id == id)
  }
  claim every id: Text { @modules.get(id) == facts.module_named(@source, id) }
  claim every id: Text {
    @cancellation_policies.get(id)
      == @source.cancellation_policies.first_where(policy => policy.cause == id)
  }
  claim every id: Text {
    @absence_policies.get(id) == @source.absence_policies.first_where(policy => policy.cause == id)
  }
  claim are_open(@source, @open_runnings)

spec fn are_open(season: Season, by_series: Map<Text, List<Course>>) -> Bool {
  every series, runnings in by_series {
    every running in runnings { running.series == series and facts.is_open(season, running) }
  }
}

pub spec fn Catalog.has_days_in_order(self) -> Bool {
  every course in @source.courses { is_in_order(course) }
}

pub spec fn is_in_order(course: Course) -> Bool {
  every later, day in course.days {
    every earlier in 0..later { course.days[earlier].date < day.date }
  }
}

pub spec fn Catalog.has_one_make_up_per_group(self) -> Bool {
  every id, day in @make_up_days {
    every other_id, other in @make_up_days { id == other_id or not share_a_group(day, other) }
  }
}

pub spec fn share_a_group(day: MakeUpDay, other: MakeUpDay) -> Bool {
  day.cancelled is none
    and other.cancelled is none
    and day.guide == other.guide
    and day.date == other.date
}

pub fn Catalog.of(season: Season) -> Catalog {
  claim if succeeds {
    result.source == season and result.has_one_make_up_per_group() and result.has_days_in_order()
  }

  var catalog = Catalog {
    source: proof_only(season),
    as_of: season.as_of,
    modules: by_id(season.modules, "season", "module", module => module.id),
    guides: by_id(season.guides, "season", "guide", guide => guide.id),
    cancellation_policies: by_id(
      season.cancellation_policies,
      "season",
      "cancellation policy",
      policy => policy.cause,
    ),
    absence_policies: by_id(
      season.absence_policies,
      "season",
      "absence policy",
      policy => policy.cause,
    ),
    courses: by_id(season.courses, "season", "course", course => course.id),
    make_up_days: by_id(season.make_up_days, "season", "make-up day", day => day.id),
    open_runnings: Map(),
  }

  catalog.check_prerequisites()
  for course in season.courses { catalog.check_course(course) }
  catalog.check_make_up_days()
  catalog.open_runnings = catalog.find_open_runnings()
  catalog
}

// Indexes the items of the record at `place`, and refuses two that have the same id.
pub fn by_id<T: Copy + Owned>(
  items: [T],
  place: Str,
  kind: Str,
  id_of: fn(T) -> Text,
) -> Map<Text, T> {
  claim if succeeds {
    every id: Text {
      identical(result.get(id), items.first_where(item => id_of(item) == id))
    }
  }

  var index = Map<Text, T>()
  for at, item in items {
    invariant every id: Text {
      identical(index.get(id), items[..at].first_where(other => id_of(other) == id))
    }

    id = id_of(item)
    if index.has(id) { fail Invalid { place, flaw: :listed_twice("{kind} {id}") } }
    index[id] = item
  }

  index
}

fn Catalog.find_open_runnings(self) -> Map<Text, List<Course>> {
  claim are_open(@source, result)

  open = @courses.values().filter(course => {
    course.days[0].date > @as_of and course.days.all(day => day.cancelled is none)
  })

  prove every course in open { facts.is_open(@source, course) }
  var by_series = Map<Text, List<Course>>()
  for course in open.sorted_by(course => course.days[0].date) {
    if course.series is some(series) { by_series.get_or_insert(series, []).push(course) }
  }

  by_series
}

// The runnings of a trip's series that are still to start and have no cancelled day. The earliest
// comes first, or on a tie the one that's listed first.
pub fn Catalog.open_runnings_of(self, trip: Course) -> [Course] {
  @open_runnings.get(trip.series else return []) else return []
}

// Looks up an id that the record at `place` mentions.
pub fn find<T>(index: Map<Text, T>, place: Str, kind: Str, id: Str) -> read T {
  index.get(id) else fail Invalid { place, flaw: :unknown("{kind} {id}") }
}

pub fn Catalog.is_open(self, day: MakeUpDay) -> Bool { day.cancelled is none and day.date > @as_of }

pub fn Catalog.check_modules(self, place: Str, ids: [Text]) {
  for id in ids { _ = find(@modules, place, "module", id) }
}

fn Catalog.check_prerequisites(self) {
  var edges = List<(Text, Text)>()
  for id, module in @modules {
    @check_modules("module {id}", module.requires)
    for required in module.requires { edges.push((id, required)) }
  }

  if graph.dependency_order(@modules.keys(), edges) is :cycle(modules) {
    fail Invalid { place: "season", flaw: :circular_prerequisites(modules) }
  }
}

fn Catalog.check_day(self, place: Str, guide: Str, module: Text?, cancelled: Text?) {
  _ = find(@guides, place, "guide", guide)
  if module is some(id) { _ = find(@modules, place, "module", id) }
  if cancelled is some(cause) {
    _ = find(@cancellation_policies, place, "cancellation policy", cause)
  }
}

fn Catalog.check_course(self, course: Course) {
  claim if succeeds { is_in_order(course) }

  place = "course {course.id}"
  @check_modules(place, course.requires)
  if course.days.is_empty() { fail Invalid { place, flaw: :no_days } }
  for at, day in course.days {
    @check_day(place, day.guide, day.module, day.cancelled)
    if at > 0 and day.date <= course.days[at - 1].date {
      fail Invalid { place, flaw: :days_out_of_order }
    }
  }

  if course.series is not none and course.days.any(day => day.module is not none) {
    fail Invalid { place, flaw: :series_teaches_module }
  }

  // A module that ran over two days would count as learned after only one of them.
  _ = by_id(course.days.filter_map(day => day.module), place, "module", id => id)
}

// A guide teaches one make-up day on a date, so that no two of them share a group limit.
fn Catalog.check_make_up_days(self) {
  claim if succeeds { @has_one_make_up_per_group() }

  var groups = Set<(Text, Date)>()
  for id, day in @make_up_days {
    invariant every done_id, done in @make_up_days {
      _rest.has(done_id) or done.cancelled is not none or groups.has((done.guide, done.date))
    }

    invariant every done_id, done in @make_up_days {
      every other_id, other in @make_up_days {
        _rest.has(done_id)
          or _rest.has(other_id)
          or done_id == other_id
          or not share_a_group(done, other)
      }
    }

    place = "make-up day {id}"
    @check_day(place, day.guide, day.module, day.cancelled)
    if day.cancelled is none and not groups.add((day.guide, day.date)) {
      fail Invalid { place, flaw: :guide_has_another_make_up_day }
    }
  }
}
