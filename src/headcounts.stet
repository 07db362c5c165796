// How full each group and make-up day is, before any new place is given.
import time { Date }
import ./catalog { Catalog }
import ./facts { Group, group_on }
import ./invalid { Invalid }
import ./roster { Climber, Lesson }
import ./season { Headcount, MakeUpDay, Season }

pub type Headcounts {
  group_sizes: GroupSizes,
  promised_places: Map<Text, Int>,  // By the id of each make-up day.
}

// How many each guide expects on each date to come.
type GroupSizes = Map<(Text, Date), Int>

// The two limits on how many places can be given out on a make-up day.
pub data Room { spare_places: Headcount, in_group: Headcount }

pub spec fn Room.left(self, is_make_up_only: Bool) -> Int {
  if is_make_up_only { @spare_places } else { @in_group }
}

pub spec fn is_expected(lesson: Lesson, group: Group) -> Bool {
  lesson.state is :expected
    and lesson.guide == group.guide
    and lesson.date == group.date
    and (lesson.moved_to is not none or not group.is_make_up_only)
}

pub spec fn expects(group: Group, lessons: [Lesson]) -> Bool {
  opaque
  any lesson in lessons { is_expected(lesson, group) }
}

pub spec fn expected_in(group: Group, climbers: [Climber]) -> Int {
  climbers.count(climber => expects(group, climber.lessons))
}

// Nobody is left out of a count, and no count is over its limit.
pub spec fn Headcounts.cover(self, catalog: Catalog, climbers: [Climber]) -> Bool {
  opaque
  are_within_limits(@group_sizes, catalog.source)
    and cover_groups(@group_sizes, catalog.source, catalog.source.make_up_days, climbers)
    and cover_promises(@promised_places, catalog, climbers)
}

spec fn size_of(sizes: GroupSizes, group: Group) -> Int {
  sizes.get((group.guide, group.date)) else 0
}

spec fn are_within_limits(sizes: GroupSizes, season: Season) -> Bool {
  every group: Group {
    size_of(sizes, group) <= facts.group_limit(season, group.guide)
  }
}

spec fn cover_groups(
  sizes: GroupSizes,
  season: Season,
  days: [MakeUpDay],
  climbers: [Climber],
) -> Bool {
  every group: Group {
    size_of(sizes, group)
      >= expected_in(group, climbers) + facts.outsiders(days, season.as_of, group.guide, group.date)
  }
}

spec fn cover_promises(counts: Map<Text, Int>, catalog: Catalog, climbers: [Climber]) -> Bool {
  every day: MakeUpDay {
    if facts.is_on_offer(catalog.source, day) {
      counts.get(day.id) is some(count)
        and expected_in(group_on(day, true), climbers) <= count <= day.spare_places
    }
  }
}

// A promised lesson names the make-up day whose group it's in.
pub spec fn name_their_days(lessons: [Lesson], season: Season) -> Bool {
  every lesson in lessons {
    every day: MakeUpDay {
      if facts.is_on_offer(season, day) and is_expected(lesson, group_on(day, true)) {
        lesson.moved_to == day.id
      }
    }
  }
}

// Refuses a season in which a group or a make-up day is already overfull.
pub fn Headcounts.of(catalog: Catalog, days: [MakeUpDay], climbers: [Climber]) -> Headcounts {
  proved require days == catalog.source.make_up_days
  proved require every climber in climbers { name_their_days(climber.lessons, catalog.source) }
  claim if succeeds { result.cover(catalog, climbers) }

  Headcounts {
    group_sizes: count_groups(catalog, days, climbers),
    promised_places: count_promises(catalog, climbers),
  }
}

pub fn Headcounts.room_on(self, catalog: Catalog, day: MakeUpDay) -> Room {
  group_limit = catalog.guides[day.guide].group_limit
  Room {
    spare_places: day.spare_places - @promised_places[day.id],
    in_group: group_limit - @group_sizes[(day.guide, day.date)],
  }
}

pub fn Headcounts.room_with(self, catalog: Catalog, guide: Text, date: Date) -> Headcount {
  catalog.guides[guide].group_limit - (@group_sizes.get((guide, date)) else 0)
}

pub spec fn has_room_for(
  more: Int,
  guide: Text,
  date: Date,
  season: Season,
  climbers: [Climber],
) -> Bool {
  group = Group { guide, date, is_make_up_only: false }
  facts.has_room(season, group, expected_in(group, climbers) + more)
}

// The day's group could take this much more than it expects.
pub spec fn Room.is_really_on(self, day: MakeUpDay, season: Season, climbers: [Climber]) -> Bool {
  every is_make_up_only: Bool {
    group = group_on(day, is_make_up_only)
    facts.has_room(season, group, expected_in(group, climbers) + @left(is_make_up_only))
  }
}

// Everyone who's with a guide on a date is one group, whichever course or make-up day they're on.
fn count_groups(catalog: Catalog, days: [MakeUpDay], climbers: [Climber]) -> GroupSizes {
  claim if succeeds {
    are_within_limits(result, catalog.source)
      and cover_groups(result, catalog.source, days, climbers)
  }

  var sizes: GroupSizes = Map()
  for at, day in days {
    invariant are_within_limits(sizes, catalog.source)
      and cover_groups(sizes, catalog.source, days[..at], [])

    if catalog.is_open(day) {
      add_to_group(catalog, edit sizes, day.guide, day.date, day.other_students)
    }
  }

  for at, climber in climbers {
    invariant are_within_limits(sizes, catalog.source)
      and cover_groups(sizes, catalog.source, days, climbers[..at])

    add_lessons(catalog, edit sizes, climber.lessons)
  }

  sizes
}

fn add_lessons(catalog: Catalog, edit sizes: GroupSizes, lessons: [Lesson]) {
  proved require are_within_limits(sizes, catalog.source)
  claim are_within_limits(sizes, catalog.source)
  claim if succeeds {
    every group: Group {
      size_of(sizes, group) >= size_of(old sizes, group) + Int(expects(group, lessons))
    }
  }

  for lesson in lessons {
    if lesson.state is :expected {
      add_to_group(catalog, edit sizes, lesson.guide, lesson.date, 1)
    }
  }
}

fn add_to_group(catalog: Catalog, edit sizes: GroupSizes, guide: Text, date: Date, count: Int) {
  proved require are_within_limits(sizes, catalog.source)
  claim are_within_limits(sizes, catalog.source)
  claim if succeeds {
    every group: Group {
      size_of(sizes, group)
        == size_of(old sizes, group)
          + if group.guide == guide and group.date == date { count } else { 0 }
    }
  }

  edit size = sizes.get_or_insert((guide, date), 0)
  if count > catalog.guides[guide].group_limit - size {
    fail Invalid { place: "guide {guide}", flaw: :over_group_limit(date) }
  }

  size += count
}

fn count_promises(catalog: Catalog, climbers: [Climber]) -> Map<Text, Int> {
  proved require every climber in climbers { name_their_days(climber.lessons, catalog.source) }
  claim if succeeds { cover_promises(result, catalog, climbers) }

  var counts = Map.of(catalog.make_up_days.keys(), id => (id, 0))
  for at, climber in climbers {
    invariant cover_promises(counts, catalog, climbers[..at])

    add_promises(catalog, edit counts, climber.lessons)
  }

  counts
}

spec fn are_added(
  before: Map<Text, Int>,
  after: Map<Text, Int>,
  season: Season,
  lessons: [Lesson],
) -> Bool {
  every day: MakeUpDay {
    if facts.is_on_offer(season, day)
        and before.get(day.id) is some(earlier)
        and earlier <= day.spare_places {
      after.get(day.id) is some(count)
        and earlier + Int(expects(group_on(day, true), lessons)) <= count <= day.spare_places
    }
  }
}

fn add_promises(catalog: Catalog, edit counts: Map<Text, Int>, lessons: [Lesson]) {
  proved require name_their_days(lessons, catalog.source)
  claim if succeeds { are_added(old counts, counts, catalog.source, lessons) }

  for at, lesson in lessons {
    invariant are_added(old counts, counts, catalog.source, lessons[..at])

    prove every group: Group {
      expects(group, lessons[..at + 1])
        == (expects(group, lessons[..at]) or is_expected(lesson, group))
    }

    id = lesson.moved_to else continue
    if lesson.state is :expected { counts[id] += 1 }
    if counts[id] > catalog.make_up_days[id].spare_places {
      fail Invalid { place: "make-up day {id}", flaw: :over_spare_places }
    }
  }
}
