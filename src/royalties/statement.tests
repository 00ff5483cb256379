import ./fixtures { after_change, earned, earned_exactly, paid_out }

test "listed payments have to add up to their statement" {
  owners = `{"Ann": "100%"}`
  expect after_change(
    [earned("A", 1), paid_out(6, `{"people": {"Ann": 5.99}}`)],
    owners,
    owners,
  ) fails :unbalanced_statement(2, Amount.of(6.00), 5.99)
  expect after_change([paid_out(6, `{}`)], owners, owners) fails :unbalanced_statement(
    1,
    Amount.of(6.00),
    0.00,
  )
}

test "whole cents can't be the payments for a fraction of one" {
  statement = Statement {
    ..earned_exactly("6.001"),
    paid: paid_out(6, `{"people": {"Ann": 6}}`).paid,
  }

  reason = after_change([statement], `{"Ann": "100%"}`, `{"Ann": "100%"}`) catch e { "{e}" }
  expect reason == "statement 1 is for 6.001, but its payments total 6.00"
}
