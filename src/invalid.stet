// Why a season is refused. Nothing is settled on a guess, since a wrong one would cost someone
// money or a trip.
import system
import time { Date }

// `place` names the record that's at fault, as in "course intro".
pub data Invalid { place: Text, flaw: Flaw }

pub type Flaw =
  | listed_twice(Text)
  | unknown(Text)
  | circular_prerequisites(List<Text>)
  | no_days
  | days_out_of_order
  | series_teaches_module
  | guide_has_another_make_up_day
  | no_attendance(Date)
  | could_not_have_attended(Date)
  | double_booked(Date)
  | over_group_limit(Date)
  | over_spare_places
  | wrong_module(Text)
  | wrong_repaid_prices
  | too_many_cents

fn Flaw.message(self) -> Text {
  match self {
    :listed_twice(what) => "{what} is listed twice"
    :unknown(what) => "there's no {what}"
    :circular_prerequisites(modules) => "prerequisites form a circle: {modules.join(", ")}"
    :no_days => "it has no days"
    :days_out_of_order => "each day has to be later than the one before"
    :series_teaches_module => "it teaches a module, so it can't have a series"
    :guide_has_another_make_up_day => "its guide has another make-up day on that date"
    :no_attendance(date) => "{date} has passed, and is marked neither attended nor absent"
    :could_not_have_attended(date) =>
      "{date} is marked attended, but it was missed or is still to come"
    :double_booked(date) => "they're booked twice on {date}"
    :over_group_limit(date) => "their group on {date} is already over its limit"
    :over_spare_places => "more places are promised than it has"
    :wrong_module(id) => "make-up day {id} doesn't teach the module that was missed"
    :wrong_repaid_prices => "its repaid prices don't fit its course's days and its payment"
    :too_many_cents => "the payments add up to more than {Int.max_value()} cents"
  }
}

pub Invalid is Shown {
  fn text(self) -> LogLine { system.unquoted_line("{@place}: {@flaw.message()}") }
}
