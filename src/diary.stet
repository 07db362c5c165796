// One student's calendar, and the search for make-up days that fit it.
import graph
import time { Date }
import ./facts { Group }
import ./priority { Rank }
import ./roster { Lesson }
import ./season { MakeUpDay }
import ./skills { Need, Skills, is_in_time }
import ./transfer { Transfer, whole_group }

// The make-up days that are still to run, in date order. An offer is a position in `days`.
pub type Offers {
  pub readonly days: List<MakeUpDay>,
  by_module: Map<Text, List<Size>>,
  by_group: Map<(Text, Date), Size>,
}
  claim every later, day in @days {
    every earlier in 0..later { @days[earlier].date <= day.date }
  }
  claim every module, offers in @by_module {
    every offer in offers { offer < @days.size and @days[offer].module == module }
  }
  claim every group, offer in @by_group {
    offer < @days.size and (@days[offer].guide, @days[offer].date) == group
  }
  claim every day in @days { @by_group.has((day.guide, day.date)) }

pub fn Offers.new(days: [MakeUpDay]) -> Offers {
  claim is_permutation(result.days, days)

  sorted = days.sorted_by(day => day.date)
  var by_module = Map<Text, List<Size>>(), by_group = Map<(Text, Date), Size>()
  for offer, day in sorted {
    by_module.get_or_insert(day.module, []).push(offer)
    by_group[(day.guide, day.date)] = offer
  }

  Offers { days: sorted, by_module, by_group }
}

pub fn Offers.led_by(self, guide: Text, date: Date) -> Size? { @by_group.get((guide, date)) }

// With no make-up day, there are no spare places to count.
pub spec fn Offers.limits(self, group: Group) -> Bool {
  not group.is_make_up_only or @led_by(group.guide, group.date) is not none
}

// A missed lesson that may be made up. `lesson` is its position among the student's lessons.
pub data Owed {
  lesson: Size,
  rank: Rank,
  module: Text,
  needs: List<Need>,
  // The date of its promise. A student who's ready before that has to keep the promise.
  after: Date? = none,
}

// A date on which an owed lesson could be taken. `owed` is a position in the diary's list. The
// search passes `offer` along, but is generic so that it can't depend on it.
pub data Choice<Offer> { offer: Offer, owed: Size, date: Date }

// A place on a make-up day.
pub type Place = Choice<Size>

// Why a date is booked. A student has been taken off a lesson that's held, but its date and its
// room are kept in case they turn out to be ready for it.
pub type Booked = climbing | held

pub data Diary {
  skills: Skills,  // From the lessons that were attended or are going ahead, and no make-up days.
  booked: Map<Date, Booked>,
  away: Set<Date>,
  owed: List<Owed> = [],
  needs: List<Need> = [],  // What the student's make-up days have to teach, and by when.
  assured: List<Size> = [],  // The owed lessons that have to get a place, whatever they teach.
  transfers: List<Transfer> = [],  // Their dates aren't in `booked`, nor their needs in `needs`.
}

pub fn Diary.is_free_on(self, date: Date) -> Bool {
  not @booked.has(date) and not @away.has(date) and not @transfers.any(given => given.is_on(date))
}

pub fn Diary.hold(edit self, date: Date) {
  claim identical(self, Diary { ..old self, booked: @booked }) and @has_dates_of(old self)

  edit booked = @booked.get(date) else panic("only a booked date is held")
  booked = :held
}

pub fn Diary.is_held(self, date: Date) -> Bool { @booked.get(date) is some(:held) }

pub spec fn Diary.joins(self, group: Group) -> Bool {
  any given in @transfers {
    any day in given.running.days { whole_group(day) == group }
  }
}

// The groups that the student is transferred into.
pub fn Diary.joined_groups(self) -> Set<Group> {
  claim every group: Group { result.has(group) == @joins(group) }

  var groups = Set<Group>()
  for given in @transfers {
    for day in given.running.days { groups.add(whole_group(day)) }
  }

  groups
}

fn Diary.all_needs(self) -> List<Need> {
  assured = @owed.filter(owed => @assured.has(owed.lesson))
  @needs
    + @transfers.flat_map(given => given.needs())
    + assured.map(owed => Need { module: owed.module, before: none })
}

// Tests the needs of the diary and its transfers, without copying them at each step of a search.
fn Diary.has_need(self, test: fn(Need) -> Bool) -> Bool {
  @needs.any(test) or @transfers.any(given => given.needs().any(test))
}

// The student can take all of these places, and would then have all that they need in time.
pub spec fn Diary.allows(self, offers: Offers, places: [Place]) -> Bool {
  @can_follow(places)
    and every place in places { @fits(offers, place) }
    and @qualifies_for(places)
    and @is_met_with(places)
}

// Each place is on a later date than those before it, and teaches another module.
pub spec fn Diary.can_follow<Offer: Plain + Equal>(self, places: [Choice<Offer>]) -> Bool {
  every later, place in places {
    every earlier in 0..later {
      places[earlier].date < place.date and @module_of(places[earlier]) != @module_of(place)
    }
  }
}

pub spec fn Diary.module_of<Offer: Plain + Equal>(self, place: Choice<Offer>) -> Text? {
  @owed.get(place.owed)?.module
}

pub spec fn Diary.fits(self, offers: Offers, place: Place) -> Bool {
  place.offer < offers.days.size
    and place.owed < @owed.size
    and offers.days[place.offer].date == place.date
    and offers.days[place.offer].module == @owed[place.owed].module
    and @is_free_on(place.date)
}

pub spec fn Diary.qualifies_for<Offer: Plain + Equal>(self, places: [Choice<Offer>]) -> Bool {
  every place in places {
    place.owed < @owed.size and every need in @owed[place.owed].needs {
      @knows(places, need.module, need.deadline(place.date))
    }
  }
}

pub spec fn Diary.is_met_with<Offer: Plain + Equal>(self, places: [Choice<Offer>]) -> Bool {
  every need in @needs { @knows(places, need.module, need.before) } and every given in @transfers {
    every module in given.running.requires { @knows(places, module, given.start()) }
  }
}

pub spec fn Diary.knows<Offer: Plain + Equal>(
  self,
  places: [Choice<Offer>],
  module: Text,
  before: Date?,
) -> Bool {
  @skills.has(module, before) or any place in places {
    place.owed < @owed.size
      and @owed[place.owed].module == module
      and is_in_time(place.date, before)
  }
}

// `known` has nothing that the student wouldn't have with these places.
spec fn Diary.accounts_for<Offer: Plain + Equal>(
  self,
  places: [Choice<Offer>],
  known: Skills,
) -> Bool {
  every module: Text {
    every before: Date? {
      if known.has(module, before) { @knows(places, module, before) }
    }
  }
}

pub fn Diary.allow_make_up(edit self, at: Size, lesson: Lesson, rank: Rank) {
  module = lesson.module else return
  after: Date? = if lesson.moved_to is none { none } else { lesson.date }
  @owed.push(Owed { lesson: at, rank, module, needs: lesson.needs, after })
}

pub spec fn Diary.has_more_needs_than(self, before: Diary) -> Bool {
  identical(self, Diary { ..before, needs: @needs }) and before.needs.is_prefix_of(@needs)
}

pub spec fn Diary.keeps_deadlines_of(self, before: Diary) -> Bool {
  identical(self, Diary { ..before, needs: @needs, transfers: @transfers })
    and (@transfers == before.transfers or @transfers.is_empty())
    and every need in before.needs { need.before is none or @needs.has(need) }
}

pub spec fn Diary.has_dates_of(self, other: Diary) -> Bool {
  every date: Date { @booked.has(date) == other.booked.has(date) }
}

pub spec fn Diary.is_freed_from(self, before: Diary, freed: Date) -> Bool {
  identical(self, Diary { ..before, booked: @booked }) and every date: Date {
    @booked.has(date) == (before.booked.has(date) and date != freed)
  }
}

pub fn Diary.add_needs(edit self, needs: [Need]) {
  claim @has_more_needs_than(old self) and every need in needs { @needs.has(need) }

  for need in needs { @needs.push_unique(need) }
}

// Finds places that meet all of the diary's needs, with none to spare, on the earliest dates that
// work. Returns none only if no choice of the open offers would do.
pub fn Diary.find_places(self, offers: Offers, is_open: fn(Size) -> Bool) -> List<Place>? {
  claim if result is some(places) { @allows(offers, places) }
  claim if result is some(places) {
    every place in places { is_open(place.offer) }
  }

  options = @options(offers, is_open)
  var dead_ends = Set<Progress>()
  @without_spares(try @search(options, [], @skills, edit dead_ends))
}

// Whether `find_places` would succeed if each of these owed lessons could be taken on its own date
// too.
pub fn Diary.could_be_served(
  self,
  offers: Offers,
  own_dates: Map<Size, Date>,
  is_open: fn(Size) -> Bool,
) -> Bool {
  var options = @options(offers, is_open)
    .map(place => Choice<Size?> { offer: place.offer, owed: place.owed, date: place.date })
  for at, owed in @owed {
    if own_dates.get(owed.lesson) is some(date) {
      options.push(Choice { offer: none, owed: at, date })
    }
  }

  options.sort_by(option => option.date)
  var dead_ends = Set<Progress>()
  @search(options, [], @skills, edit dead_ends) is not none
}

fn Diary.options(self, offers: Offers, is_open: fn(Size) -> Bool) -> List<Place> {
  claim every option in result { @fits(offers, option) and is_open(option.offer) }
  claim are_by_date(result)

  var options = List<Place>()
  for owed in @useful_lessons() {
    invariant every option in options { @fits(offers, option) and is_open(option.offer) }

    for offer in offers.by_module.get(@owed[owed].module) else continue {
      date = offers.days[offer].date
      if @owed[owed].after is some(promised) and date <= promised { continue }
      if is_open(offer) and @is_free_on(date) { options.push(Place { offer, owed, date }) }
    }
  }

  // Of several lessons that an offer could stand for, the search takes the first that's ready.
  options.sort_by(option => (option.offer, @owed[option.owed].rank))
  options
}

spec fn are_by_date<Offer: Plain + Equal>(options: [Choice<Offer>]) -> Bool {
  every later, option in options {
    every earlier in 0..later { options[earlier].date <= option.date }
  }
}

fn Diary.without_spares(self, take places: List<Place>) -> List<Place> {
  proved require @can_follow(places) and @qualifies_for(places) and @is_met_with(places)
  claim @can_follow(result) and @qualifies_for(result) and @is_met_with(result)
  claim every place in result { (old places).has(place) }

  for at in reverse 0..places.size {
    place = places.remove(at)
    if not @is_served_by(places) { places.insert(at, place) }
  }

  places
}

// Whether these places, which are in date order, can be taken and would meet every need.
pub fn Diary.is_served_by(self, places: [Place]) -> Bool {
  claim if result { @qualifies_for(places) and @is_met_with(places) }

  var known = @skills
  for at, place in places {
    invariant @accounts_for(places, known)

    if not @is_ready_for(place, places[..at], known) { return false }
    known.learn(@owed[place.owed].module, place.date)
  }

  @is_met_by(known) and @has_assured_places(places)
}

fn Diary.has_assured_places<Offer: Plain + Equal>(self, places: [Choice<Offer>]) -> Bool {
  @assured.all(lesson => places.any(place => @owed[place.owed].lesson == lesson))
}

fn Diary.is_met_by(self, known: Skills) -> Bool {
  claim if result {
    every need in @needs { known.has(need.module, need.before) } and every given in @transfers {
      every module in given.running.requires { known.has(module, given.start()) }
    }
  }

  not @has_need(need => not known.has(need.module, need.before))
}

// A make-up day is worth taking if it teaches something new or is assured, and its prerequisites
// are in hand.
fn Diary.is_ready_for<Offer: Plain + Equal>(
  self,
  place: Choice<Offer>,
  earlier: [Choice<Offer>],
  known: Skills,
) -> Bool {
  owed = @owed[place.owed]
  is_wanted = not known.has(owed.module, place.date)
    or (@assured.has(owed.lesson) and earlier.all(other => @owed[other.owed].module != owed.module))
  is_wanted and @is_qualified_for(place, known)
}

fn Diary.is_qualified_for<Offer: Plain + Equal>(self, place: Choice<Offer>, known: Skills) -> Bool {
  @owed[place.owed].needs.all(need => known.has(need.module, need.deadline(place.date)))
}

// The owed lessons that teach a needed module, or a prerequisite of such a lesson. An assured
// lesson has its module to itself.
fn Diary.useful_lessons(self) -> List<Size> {
  var useful = List<Size>(), seen = Set<Text>(), wanted = @all_needs().map(need => need.module)
  while wanted.pop() is some(module) {
    if not seen.add(module) { continue }
    is_assured = @owed.any(owed => @assured.has(owed.lesson) and owed.module == module)
    for at, owed in @owed {
      if owed.module == module and @assured.has(owed.lesson) == is_assured {
        useful.push(at)
        wanted.append(owed.needs.map(need => need.module))
      }
    }
  }

  useful
}

// All that decides how a search can go on. The order of the lessons taken so far matters only if it
// has ruled one out, by missing the start of its course.
data Progress { options_left: Size, taken: List<Size>, is_ruled_out: List<Bool> }

// Goes through the dates in order. Taking a make-up day never spoils a later one, so no date is
// passed up, and the only choice is between two make-up days on the same date.
fn Diary.search<Offer: Plain + Equal>(
  self,
  options: [Choice<Offer>],
  chosen: [Choice<Offer>],
  known: Skills,
  edit dead_ends: Set<Progress>,
) -> List<Choice<Offer>>? {
  proved require @can_follow(chosen) and @qualifies_for(chosen) and @accounts_for(chosen, known)
  proved require are_by_date(options)
  proved require every place in chosen {
    every option in options {
      place.date < option.date
        and @module_of(place) is some(module)
        and known.has(module, option.date)
    }
  }

  claim if result is some(places) {
    @can_follow(places) and @qualifies_for(places) and @is_met_with(places)
  }

  claim if result is some(places) {
    every place in places { chosen.has(place) or options.has(place) }
  }

  if @is_met_by(known) and @has_assured_places(chosen) { return copy chosen }
  rest = options[try options.find_where(option => @is_ready_for(option, chosen, known))..]
  date = rest[0].date
  if @has_need(need => is_too_late(need, date, known)) { return none }

  progress = Progress {
    options_left: rest.size,
    taken: chosen.map(place => place.owed).sorted(),
    is_ruled_out: @owed.map(owed => owed.needs.any(need => is_too_late(need, date, known))),
  }

  if not dead_ends.add(progress) { return none }

  later = rest.partition_point(option => option.date == date)
  prove every option in rest[later..] { date < option.date }
  prove every option in rest[..later] { option.date == date }
  choices = rest[..later].filter(option => @is_ready_for(option, chosen, known))
  if choices.size > 1 and not @has_enough_dates(rest, known) { return none }
  for option in choices {
    var with_option = known
    with_option.learn(@owed[option.owed].module, date)
    if @search(rest[later..], chosen + [option], with_option, edit dead_ends) is some(places) {
      return places
    }
  }

  none
}

// Whether each module that's still needed could have a date of its own. Without this, a student
// who's one date short would have every order of their modules tried.
fn Diary.has_enough_dates<Offer: Plain + Equal>(
  self,
  options: [Choice<Offer>],
  known: Skills,
) -> Bool {
  proved require are_by_date(options)

  unmet = @unmet_needs(known)
  modules = Set.of(unmet.map(need => need.module)).keys()

  // The graph's first nodes are the modules, and the rest are dates, which come in order.
  var at_best = known, dates = List<Date>(), edges = List<(Int, Int)>()
  for option in options {
    if not @is_qualified_for(option, at_best) { continue }
    module = @owed[option.owed].module
    at_best.learn(module, option.date)
    module_node = modules.find(module) else continue
    if unmet.any(need => need.module == module and is_too_late(need, option.date, known)) {
      continue
    }

    if dates.last() != option.date { dates.push(option.date) }
    edges.push((module_node, modules.size + dates.size - 1))
  }

  network = graph.Network.undirected(modules.size + dates.size, edges)
    else panic("each edge joins two of the nodes")
  network.maximum_matching()[..modules.size].all(date => date is not none)
}

// The needs that are still open, with the prerequisites that they can't be met without.
fn Diary.unmet_needs(self, known: Skills) -> List<Need> {
  var unmet = Set<Need>(), wanted = @all_needs()
  while wanted.pop() is some(need) {
    if known.has(need.module, need.before) or not unmet.add(need) { continue }
    if @owed.filter(owed => owed.module == need.module) is [only] {
      wanted.append(only.needs.map(required => Need { ..need, module: required.module }))
    }
  }

  unmet.keys()
}

pub fn is_too_late(need: Need, date: Date, known: Skills) -> Bool {
  need.before is some(deadline) and deadline <= date and not known.has(need.module, deadline)
}
