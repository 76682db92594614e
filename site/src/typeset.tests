// Shows what's raised in square brackets, and a thin space as an underscore.
fn spelled_out(text: Str) -> Text {
  runs(formula.read(text))
    .map(run => if run.is_raised { "[{run.text}]" } else { run.text })
    .join("")
    .replace("\u{2009}", "_")
}

test "powers are raised, and signs are spaced" {
  expect spelled_out("d=106.7(P/n)^(1/3)") == "d = 106.7_(P/n)[1/3]"
  expect spelled_out("w = -a^-2*b^2 pi - 1") == "w = −a[−2] × b[2]_π − 1"
  expect spelled_out("c = sqrt(a²+b^3/2)") == "c = √(a[2] + b[3]/2)"
}
