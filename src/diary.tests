import ./samples { jan, make_up }

fn need(module: Str, before: Int) -> Need { Need { module, before: jan(before) } }

fn owed_lesson(lesson: Size, module: Text, needs: [Need] = []) -> Owed {
  Owed { lesson, rank: Rank { minus_penalty: 0, booked_for: jan(1), lesson }, module, needs }
}

// Is owed a, b and c. Only c has a prerequisite, which is a.
fn diary_with(needs: [Need]) -> Diary {
  Diary {
    skills: Skills.new([]),
    booked: Map.of_pairs([(jan(13), Booked.climbing)]),
    away: Set.of([jan(14)]),
    owed: [
      owed_lesson(0, "a"),
      owed_lesson(1, "b"),
      owed_lesson(2, "c", needs: [Need { module: "a", before: none }]),
    ],
    needs,
  }
}

fn found(needs: [Need], days: [(Str, Int)]) -> Text? {
  offers = Offers.new(days.map(((module, date)) => make_up(module, date)))
  places = try diary_with(needs).find_places(offers, _ => true)
  places.map(place => offers.days[place.offer].id).join(" ")
}

test "the earliest free date is taken, and nothing that isn't needed" {
  expect found([], [("a", 11)]) == ""
  expect found([need("a", 20)], [("a", 16), ("a", 15), ("a", 14), ("a", 13), ("b", 11)]) == "a-15"
}

test "a make-up day has to be before the deadline" {
  expect found([need("a", 20)], [("a", 19)]) == "a-19"
  expect found([need("a", 20)], [("a", 20)]) is none
}

test "a make-up day's own prerequisites are made up first" {
  expect found([need("c", 20)], [("c", 11), ("a", 12), ("c", 12), ("c", 15)]) == "a-12 c-15"
  expect found([need("c", 20)], [("c", 11), ("a", 12), ("c", 12)]) is none
}

test "of two make-up days on one date, the one that can't wait is taken" {
  needs = [need("a", 20), need("b", 20)]
  expect found(needs, [("a", 11), ("b", 11), ("a", 12)]) == "b-11 a-12"
  expect found(needs, [("a", 11), ("b", 11)]) is none
}

test "a prerequisite that a booked day teaches in time isn't made up" {
  var diary = diary_with([need("c", 20)])
  diary.skills.learn("a", jan(13))
  expect diary.find_places(Offers.new([make_up("a", 11), make_up("c", 15)]), _ => true)
    == [Place { offer: 1, owed: 2, date: jan(15) }]
}

test "the order of two make-up days matters when a course starts between them" {
  var diary = diary_with([need("c", 20), need("d", 20)])
  diary.owed[2].needs = [need("b", 12), need("a", 20)]
  diary.owed.push(owed_lesson(3, "d"))
  days = [("a", 11), ("b", 11), ("a", 12), ("b", 12), ("d", 15), ("c", 16)]
  offers = Offers.new(days.map(((module, date)) => make_up(module, date)))
  expect diary.find_places(offers, _ => true).map(places => places.map(place => place.offer))
    == [1, 2, 4, 5]
}

test "a student who's one date short is refused without trying every order" {
  modules = List.filled_by(30, at => "m{at}")
  var diary = diary_with(modules.map(module => Need { module, before: none }))
  diary.owed = List.filled_by(30, at => owed_lesson(at, modules[at]))
  if each(false, true) {
    // Half of the modules are needed only as prerequisites of the others.
    for at in 0..15 { diary.owed[at].needs = [diary.needs[15 + at]] }
    diary.needs.truncate(15)
  }

  diary.booked = Map()
  diary.away = Set()
  date_count = each(29, 30)
  days = modules.flat_map(module => List.filled_by(date_count, at => make_up(module, at + 1)))
  expect (diary.find_places(Offers.new(days), _ => true) is none) == (date_count == 29)
}
