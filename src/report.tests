import ./answers { recorded }
import ./climbing_days { settle }
import ./samples { absent, make_up, school_with }

expect dollars(5) == "$0.05"
expect dollars(123_456_700) == "$1,234,567.00"
expect parts(Repayment {}) == "nothing to repay"

test "cash, credit and penalties are shown apart" {
  var given = school_with(["ann", "bo"], [make_up("anchors", 15)])
  given.students[0].bookings[2].attendance = [absent(28, "ill")]
  given.students[0].bookings[2].paid_cents = 90_001
  given.students[0].has = ["leading"]
  expect text_of(settle(given)) == """
    ann: cash $0.00, credit $337.50, penalty $112.50
      intro, paid $400.00: made up
        2027-01-09  movement  attended
        2027-01-10  anchors   make-up day on 2027-01-15 with jo (thaw)
      lead, paid $300.00: rescued
        endangered for lack of anchors (thaw)
        2027-01-20  leading  going ahead
      trip, paid $900.01: partly delivered
        2027-01-27  trip day  going ahead
        2027-01-28  trip day  credit $337.50, penalty $112.50 (ill)

    bo: cash $1,200.00, credit $200.00
      intro, paid $400.00: partly delivered
        2027-01-09  movement  attended
        2027-01-10  anchors   credit $200.00 (thaw)
      lead, paid $300.00: lost
        endangered for lack of anchors (thaw)
        2027-01-20  leading  cash $300.00 (thaw)
      trip, paid $900.00: lost
        endangered for lack of leading (thaw)
        2027-01-27  trip day  cash $450.00 (thaw)
        2027-01-28  trip day  cash $450.00 (thaw)

    In all: cash $1,200.00, credit $537.50, penalty $112.50

    """
}

test "what was settled earlier is shown as such" {
  given = school_with(["ann", "bo"], [make_up("anchors", 15)])
  text = text_of(settle(recorded(given)))
  expect text.contains("anchors   make-up day on 2027-01-15 with jo (promised earlier)\n")
  expect text.contains("anchors   repaid earlier\n")
}

test "an id can't forge a line" {
  expect text_of(settle(school_with(["ann\nIn all"])))
      .lines()
      .count(row => row.starts_with("In all"))
    == 1
}
