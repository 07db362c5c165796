// Why a season is refused. Nothing is settled on a guess, since a wrong one would cost someone
// money or a trip.
import system

// `place` names the record that's at fault, as in "course intro".
pub data Invalid { place: Text, flaw: Flaw }

pub type Flaw =
  | listed_twice(Text)
  | unknown(Text)
  | circular_prerequisites(List<Text>)
  | no_days
  | days_out_of_order
  | guide_has_another_make_up_day

fn Flaw.message(self) -> Text {
  match self {
    :listed_twice(what) => "{what} is listed twice"
    :unknown(what) => "there's no {what}"
    :circular_prerequisites(modules) => "prerequisites form a circle: {modules.join(", ")}"
    :no_days => "it has no days"
    :days_out_of_order => "each day has to be later than the one before"
    :guide_has_another_make_up_day => "its guide has another make-up day on that date"
  }
}

pub Invalid is Shown {
  fn text(self) -> LogLine { system.unquoted_line("{@place}: {@flaw.message()}") }
}
