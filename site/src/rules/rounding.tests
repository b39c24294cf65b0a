expect round("3.14159", 2) == "3.14"
expect round("2.675", 2) == "2.68"
expect round("99.995", 2) == "100"
expect round("0.30000000000000004", 6) == "0.3"
expect round("10.0", 2) == "10"
expect round("0.5", 0) == "1"
expect round("123456789012345678901234567890.129", 2) == "123456789012345678901234567890.13"

test "whole numbers, dates and addresses aren't rounded" {
  number = each("100", "007", "8.1.2027", "192.168.1.10")
  expect round(number, 0) == number
}

test "rounding agrees with arithmetic on every number from 0.000 to 11.000" {
  places = each(0..=3)
  step = 10.pow(3 - places)
  for thousandths in 0..=11_000 {
    nearest = (thousandths + step / 2) / step * step
    expect round(written(thousandths), places) == written(nearest).without_trailing_zeros()
  }
}

fn written(thousandths: Int) -> Text { "{thousandths / 1000}.{(thousandths % 1000).zero_pad(3)}" }
