// A settlement as the school's office would read it.
import printf
import unicode
import ./money { Repayment }
import ./season { Cents }
import ./settlement { Outcome, SettledBooking, Settlement }

pub fn text_of(settled: Settlement) -> Text {
  var text = ""
  for program in settled.programs {
    text += line("{program.student}: {totals(program.total)}")
    for booking in program.bookings { text += booking_text(booking) }
    text += "\n"
  }

  text + line("In all: {totals(settled.total)}")
}

// Ids are other people's text, so they mustn't be able to forge a line or drive the terminal.
fn line(text: Str) -> Text { printf.replace_control_chars(text) + "\n" }

fn booking_text(booking: SettledBooking) -> Text {
  var text = line("  {booking.course}, paid {dollars(booking.paid_cents)}: {booking.status.words}")
  if not booking.endangered_by.is_empty() {
    gaps = booking.endangered_by.map(gap => "{gap.module} ({gap.cause.name()})")
    text += line("    endangered for lack of {gaps.join(", ")}")
  }

  rows: List<List<Text>> =
    booking.days.map(day => ["{day.date}", day.module else "trip day", outcome_text(day.outcome)])
  for row in unicode.format_table(rows, []).lines() { text += line("    {row}") }
  text
}

fn outcome_text(outcome: Outcome) -> Text {
  match outcome {
    :attended => "attended"
    :going_ahead => "going ahead"
    :made_up(made_up) => {
      why = if made_up.cause is some(cause) { cause.name() } else { "promised earlier" }
      "make-up day on {made_up.date} with {made_up.guide} ({why})"
    }
    :transferred(moved) =>
      "transferred to {moved.course} on {moved.date} with {moved.guide} ({moved.cause.name()})"
    :repaid(repaid) => "{parts(repaid.amount)} ({repaid.cause.name()})"
    :repaid_earlier => "repaid earlier"
  }
}

fn totals(amount: Repayment) -> Text {
  returned = "cash {dollars(amount.cash_cents)}, credit {dollars(amount.credit_cents)}"
  if amount.penalty_cents == 0 {
    returned
  } else {
    "{returned}, penalty {dollars(amount.penalty_cents)}"
  }
}

fn parts(amount: Repayment) -> Text {
  named = [
    ("cash", amount.cash_cents),
    ("credit", amount.credit_cents),
    ("penalty", amount.penalty_cents),
  ]
  shown = named.filter(((_, cents)) => cents > 0).map(((name, cents)) => "{name} {dollars(cents)}")
  if shown.is_empty() { "nothing to repay" } else { shown.join(", ") }
}

fn dollars(cents: Cents) -> Text { "${(cents / 100).with_commas()}.{(cents % 100).zero_pad(2)}" }
