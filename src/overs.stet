// Overs as a scorer writes them, where 19.4 is nineteen overs and four balls.

const balls_per_over = 6

// A hundred overs is well beyond any limited-overs format.
pub type Balls = Int where 0 <= it <= 600

pub data Overs { balls: Balls }

pub Overs is Shown {
  fn text(self) -> Text { "{@balls / balls_per_over}.{@balls % balls_per_over}" }
}

// JSON may give it as a number, whose digits are read as they were written, and never as a float.
pub Overs is FromText {
  is_number = true

  misfit =
    "must be overs and balls, such as 19.4, with a ball digit from 0 to 5 and at most 100 overs"

  fn read(text: Str) -> Overs? {
    claim result == parse(text)

    parse(text)
  }
}

// Returns none for a ball digit above five, or for more than a hundred overs.
pub fn from_parts(whole_overs: Int, ball_digit: Int) -> Overs? {
  claim (result is not none)
    == (0 <= whole_overs and 0 <= ball_digit <= 5 and 6 * whole_overs + ball_digit <= 600)
  claim if result is some(overs) { overs.balls == 6 * whole_overs + ball_digit }

  if not (0 <= whole_overs <= 100 and 0 <= ball_digit < balls_per_over) { return none }
  Overs { balls: try Balls.of(whole_overs * balls_per_over + ball_digit) }
}

// Reads "19.4" or "20". There's only one ball digit, so "19.10" isn't taken for 19.1.
pub fn parse(text: Str) -> Overs? {
  claim (result is not none) == (balls_written(text) is some(balls) and balls <= 600)
  claim if result is some(overs) { balls_written(text) is some(balls) and overs.balls == balls }

  (whole, after_point) = text.cut('.')
  digit = after_point else "0"
  if digit.size != 1 { return none }
  from_parts(try Int.of(try whole.to_u64()), try Int.of(try digit.to_u64()))
}

// Balls notation is some digits for the whole overs, and then perhaps a point and one digit from 0
// to 5. This is none for any other text.
pub spec fn balls_written(text: [u8]) -> Int? {
  if is_digits(text) { return 6 * value_of_digits(text, 10) }

  point = text.size - 2
  if point < 0 or not is_digits(text[..point]) or text[point] != '.' { return none }
  if not ('0' <= text[point + 1] <= '5') { return none }
  6 * value_of_digits(text[..point], 10) + digit_of(text[point + 1])
}

spec fn is_digits(text: [u8]) -> Bool {
  text.size > 0 and every c in text { '0' <= c <= '9' }
}

// A scorer can send back the overs that the service shows, and they mean the same.
pub proof fn shown_overs_read_back(overs: Overs) { claim parse(overs.text()) == overs }
