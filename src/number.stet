// A number in a plan's JSON. It's read from its digits, so that nothing can be rounded.
import format { Levels, Reader }
import json { Json }
import ./space { Coordinate, reach }

pub data Number { value: Coordinate }

// The library's reader takes 300.0 for an Int only if it may also skip unknown fields.
pub Number is Json {
  fn put_to(self, edit out: json.Out, _: Levels) { out.put_int(@value) }

  fn get_from<I: Reader of json.In>(edit input: I, _: Levels) -> Number? {
    written = try input.json(text => some(copy text))
    value = parse(written) catch problem {
      input.is_unlike(problem.message)
      return none
    }

    Number { value }
  }
}

const allowed_range: Text = "must be {-reach} to {reach}"

table Problem  | message: Str {
  null         | "is null"
  not_whole    | "must be a whole number"
  exponent     | "can't have an exponent"
  too_long     | "is out of range"
  out_of_reach | allowed_range
}

// The text is the digits of `value`, and then perhaps a point and zeros.
spec fn spells(text: [u8], value: Int) -> Bool {
  (whole, fraction) = text.cut('.')
  parsed_int(whole) == some(value)
    and if fraction is some(digits) {
      every digit in digits { digit == '0' }
    }
}

// `written` is the text of one JSON value, of any type.
fn parse(written: Str) -> Coordinate {
  claim if succeeds { spells(written, result) }
  claim every value: Coordinate {
    if spells(written, value) { succeeds }
  }

  if written == "null" { fail Problem.null }
  if written.get(0) is not some('-' | '+' | '0'..='9') { fail Problem.not_whole }
  if written.has('e') or written.has('E') { fail Problem.exponent }

  (whole, fraction) = written.cut('.')
  if fraction is some(digits) and digits.bytes.any(digit => digit != '0') { fail Problem.not_whole }

  value = whole.to_int() else fail Problem.too_long
  Coordinate.of(value) else fail Problem.out_of_reach
}
