import ./examples { example_tickets }

test "a route's record counts a load that hasn't been called" {
  expect track_record(example_tickets(Clock.now())[5..7])
    == "2 earlier loads: 1 rejected, 1 not called."
}
