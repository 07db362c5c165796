// Transfers that compete with rescues and leftovers, as later moves open places. The rules for one
// transfer are tested in transfer.tests.
import ./answers { outline }
import ./climbing_days { settle }
import ./samples {
  day, enrol, jan, make_trips_private, make_up, running, thawed_school, tight_season,
}
import ./season { Booking, Course, Guide, Season, Student }

test "a trip that later moves can save isn't transferred" {
  var given = tight_season()
  given.cancellation_policies[0].offers_transfer = true
  given.guides.push(Guide { id: "jo", group_limit: 9 })
  for edit trip in given.courses[3..] { trip.series = "wall" }
  given.courses.push(running("wall-late", [jan(30)], ["a", "b"]))
  expect outline(given) == outline(tight_season())

  // A fourth student's transfer would need the places that save it.
  enrol(edit given, ["a", "b"], trip_date: 11)
  given.courses[7].series = "wall"
  expect outline(given) == outline(tight_season()) + ["lost, lost, lost"]
}

// The modules that a student missed, the dates that they're away, and the date of their trip.
type Entrant = (List<Text>, List<Int>, Int)

// Modules a and b have one place on each of these dates, and every trip runs again on the 20th and
// the 30th.
fn contest(a_dates: [Int], b_dates: [Int], entrants: [Entrant]) -> Season {
  var given = thawed_school([])
  given.make_up_days = a_dates.map(date => make_up("a", date, guide: "a"))
    + b_dates.map(date => make_up("b", date, guide: "b"))
  given.cancellation_policies[0].offers_transfer = true
  for at, (modules, away, date) in entrants {
    enrol(edit given, modules, away, date)
    given.courses[given.courses.size - 1].series = "{at}"
    for later in [20, 30] {
      given.courses.push(Course {
        id: "{at}-{later}",
        series: "{at}",
        requires: modules,
        days: [day(later)],
      })
    }
  }

  given
}

// The date on which each student climbs their trip.
fn trip_dates(given: Season) -> List<Int?> {
  settle(given).programs.map(program => {
    trip = program.bookings[program.bookings.size - 1].days[0]
    if trip.is_delivered() { some(Int((trip.transfer()?.date else trip.date).day)) } else { none }
  })
}

// In each of these seasons a request is refused at first, and a later move opens its places.
test "a place that's taken back goes to a rescue before a transfer" {
  given = contest(
    [12, 13, 14],
    [11, 13, 14],
    [
      (["a", "b"], [], 15),
      (["a"], [], 11),
      (["a", "b"], [14], 15),
      (["a", "b"], [12], 15),
      (["a", "b"], [13], 11),
    ],
  )
  expect trip_dates(given) == [15, none, 15, 15, none]
}

test "a transfer that was refused is tried again before the leftovers are shared" {
  given = contest(
    [11, 12, 13, 14],
    [11, 12, 14, 21],
    [
      (["a", "b"], [11, 13], 11),
      (["a", "b"], [14], 15),
      (["a"], [14], 11),
      (["a", "b"], [11], 15),
      (["a", "b"], [11], 15),
    ],
  )
  expect trip_dates(given) == [20, 15, 20, 15, none]
}

test "a transfer that was refused is tried again after the leftovers are shared" {
  given =
    contest([11, 12], [12, 13, 21], [(["a", "b"], [], 15), (["a", "b"], [12], 15), (["b"], [], 25)])
  expect trip_dates(given) == [15, 30, 25]
}

test "a transfer moves up to an earlier running that comes within reach" {
  given = contest(
    [11, 12, 14, 21, 22],
    [11, 12, 13],
    [(["a"], [], 25), (["a", "b"], [], 11), (["a", "b"], [12], 15), (["a", "b"], [11], 11)],
  )
  expect trip_dates(given) == [25, 20, 15, 20]
}

test "a transfer is given up if the trip can be rescued after all" {
  given = contest(
    [12, 13, 21, 22],
    [11, 12, 13, 21, 22],
    [(["b"], [], 15), (["a", "b"], [], 15), (["a", "b"], [13], 15)],
  )
  expect trip_dates(given) == [15, 15, 15]
}

test "a transfer gives way if the student whose place it took can be rescued after all" {
  var given = contest(
    [12, 13, 21, 22],
    [11, 12, 13, 21, 22],
    [(["b"], [], 15), (["a", "b"], [], 15), (["a", "b"], [13], 15)],
  )
  given.courses.push(Course { id: "early", series: "2", days: [day(11, cancelled: "thaw")] })
  bookings: List<Booking> = [Booking { course: "early", paid_cents: 100 }]
  given.students.push(Student { id: "ann", has: ["a", "b"], bookings })
  make_trips_private(edit given)
  expect trip_dates(given) == [15, 15, 15, 20]
}
