import ./samples { whole_piece }

test "in a search for refused rows, only a single pair is blamed for its size" {
  expect objection_to(whole_piece(1, 1), :unsendable) == "it's too large to send"
  expect objection_to(each(whole_piece(2, 1), whole_piece(1, 2)), :unsendable) is none
}
