test "however a range is punctuated, it has the two numbers that were typed, or is refused" {
  numbers = ["0", "0.1", ".25", "2", "3.", "30", "4e1", "86400"]
  (low, high) = (each(numbers), each(numbers))
  between = each("..", "...", "....", "..=", " .. ", ". .", "…", "-", ",", ":")
  span = Span.read("{low}{between}{high}") else return
  expect span.low == low.to_float() and span.high == high.to_float()
}

test "a range with two dots is read, and so is one number" {
  (low, high) = (each("0", "0.1", ".25", "2"), each("2", "3.", "30.5", "4e1"))
  expect Span.read("{low}..{high}")?.high == high.to_float()
  expect Span.read(low)?.high == low.to_float() and Span.read(low)?.low == low.to_float()
}
