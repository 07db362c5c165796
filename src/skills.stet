// The modules that a student has, and since when.
import time { Date }

// A module that has to be taken on an earlier date than `before`, or at any time if that's none.
pub data Need { module: Text, before: Date? }

// The deadline for a lesson that's taken on `date`.
pub fn Need.deadline(self, date: Date) -> Date { min(@before else date, date) }

pub type Skills { held: Set<Text>, learned: Map<Text, Date> }

pub spec fn is_in_time(date: Date, before: Date?) -> Bool {
  if before is some(deadline) { date < deadline }
}

pub fn Skills.new(held: [Text]) -> Skills {
  claim every module: Text {
    every before: Date? { result.has(module, before) == held.has(module) }
  }

  Skills { held: Set.of(held), learned: Map() }
}

// Records a day's lesson, which teaches nothing if it's on a trip.
pub fn Skills.learn(edit self, taught: Text?, date: Date) {
  claim every other: Text {
    every before: Date? {
      @has(other, before)
        == ((old self).has(other, before) or (taught == other and is_in_time(date, before)))
    }
  }

  module = taught else return
  edit first = @learned.get_or_insert(module, date)
  first = min(first, date)
}

pub fn Skills.has(self, module: Str, before: Date?) -> Bool {
  if @held.has(module) { return true }
  first = @learned.get(module) else return false
  deadline = before else return true
  first < deadline
}
