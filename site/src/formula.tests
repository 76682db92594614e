import ./helpers { complaint }

fn solves(text: Str, first: F64, second: F64, expected: F64) -> Bool {
  read(text).answer.value(first, second).is_near(expected, 1e-9)
}

test "signs bind as they do on paper" {
  expect solves("w = a + b * 3", 2.0, 5.0, 17.0)
  expect solves("w = a - b - 1", 9.0, 5.0, 3.0)
  expect solves("w = a / b / 2", 12.0, 3.0, 2.0)
  expect solves("w = a / b * 2", 12.0, 3.0, 8.0)
  expect solves("w = -a^2 + b", 3.0, 1.0, -8.0)
  expect solves("w = 2a^2 b^-1", 3.0, 6.0, 3.0)
  expect solves("w = a^(1/3) (b + 1)", 27.0, 1.0, 6.0)
  expect solves("w = sqrt(a) cbrt(b)", 16.0, 8.0, 8.0)
  expect solves("w = 1.5e3 a + .5 b", 2.0, 4.0, 3002.0)
  expect solves("w = 2e + b", 3.0, 1.0, 7.0)
}

test "a formula can be pasted from a handbook" {
  expect solves("σ = 4·F ÷ (πd²)", math.pi, 2.0, 1.0)
  expect solves("c = √[a² − b**2]", 5.0, 3.0, 4.0)
  expect read("σ = 4·F ÷ (πd²)").names == ["σ", "F", "d"]
}

test "the answer is moved to the left by itself" {
  expect solves("1/R = 1/R1 + 1/R2", 3.0, 6.0, 2.0)
  expect solves("c^2 = a^2 + b^2", 3.0, 4.0, 5.0)
  expect solves("P V = 8 T", 2.0, 3.0, 12.0)
  expect solves("2 w/a = b", 6.0, 5.0, 15.0)
  expect solves("w - a = b", 6.0, 5.0, 11.0)
  expect solves("20 - w = a + b", 6.0, 5.0, 9.0)
  expect solves("1 + w + a = b", 2.0, 9.0, 6.0)
}

test "each mistake gets its own advice" {
  expect complaint(() => read(" ")) == "Write a formula, such as P = V * I."
  expect complaint(() => read("a b c")).starts_with("A formula needs one equals sign")
  expect complaint(() => read("P = VI")).contains("has 2: P, VI. To multiply two")
  expect complaint(() => read("w = a b c")).contains("has 4: w, a, b, c. Put a number")
  expect complaint(() => read("w = a * (b")) == "A bracket hasn’t been closed."
  expect complaint(() => read("w = a b +")) == "The formula isn’t finished."
  expect complaint(() => read("w = a * / b")) == "There’s a “/” out of place."
  expect complaint(() => read("w = a b 2")) == "There’s a sign missing before a number."
  expect complaint(() => read("w = a / 2 b")).starts_with("a/b c can be read two ways")
  expect complaint(() => read("w = a^b")).starts_with("A power has to be a number")
  expect complaint(() => read("w = a b + w")).starts_with("The answer, w, has to appear just once")
  expect complaint(() => read("w = 1,5 a b")).starts_with("Write numbers without commas")
  expect complaint(() => read("w = 1.2.3 a b")) == "1.2.3 isn’t a number."
  expect complaint(() => read("w = a sin(b)")).ends_with("can’t use sin.")
  expect complaint(() => read("w = a % b")) == "“%” can’t be used in a formula."
  expect complaint(() => read("w = {"(".repeat(200)}a b"))
    .starts_with("A formula can have up to 120")
}

test "no text makes the reader panic" (pieces: List<u8>) {
  parts = ["a", "b", " ", "2", ".", "e", "+", "-", "*", "/", "^", "(", ")", "√", "π", "é"]
  _ = complaint(() => read("w = a{pieces.map(piece => parts[piece % 16]).join("")} b"))
}

// Something that's done to the answer, which stands where the w is.
table Step     | text: Str {
  plus         | "(w + 2)"
  less         | "(w - 2)"
  taken_from   | "(2 - w)"
  negated      | "(-w)"
  doubled      | "(2 w)"
  halved       | "(w/2)"
  divided_into | "(2/w)"
  squared      | "(w^2)"
  cubed        | "(w^3)"
  inverted     | "(w^-1)"
  square_root  | "sqrt(w)"
  cube_root    | "cbrt(w)"
  fourth_root  | "(w^0.25)"
  inverse_root | "(w^(-1/2))"
  three_halves | "(w^1.5)"
}

fn Step.of(self, w: F64) -> F64 {
  match self {
    :plus => w + 2.0
    :less => w - 2.0
    :taken_from => 2.0 - w
    :negated => -w
    :doubled => 2.0 * w
    :halved => w / 2.0
    :divided_into => 2.0 / w
    :squared => w * w
    :cubed => w * w * w
    :inverted => 1.0 / w
    :square_root => w.sqrt()
    :cube_root => w.cbrt()
    :fourth_root => w.sqrt().sqrt()
    :inverse_root => 1.0 / w.sqrt()
    :three_halves => w * w.sqrt()
  }
}

test "any answer satisfies the formula as it was typed" {
  for inner in Step.all {
    for outer in Step.all {
      answer = read("{outer.text.replace("w", inner.text)} = a - b").answer
      var solved = 0
      for right in [-4.3, -1.3, -0.7, 0.7, 1.3, 4.3] {
        w = answer.value(right + 5.0, 5.0)
        if w.is_nan() { continue }
        expect outer.of(inner.of(w)).is_near(right, 1e-9)
        solved += 1
      }

      expect solved > 0
    }
  }
}

test "what a handbook may mean in two ways is refused, with a way to write each" {
  for text in ["v = √2 g h", "v = sqrt g h"] {
    expect complaint(() => read(text)) == "√a b can be read two ways. Write √(a b) or √a * b."
  }

  expect complaint(() => read("v = cbrt g h"))
    == "cbrt a b can be read two ways. Write cbrt(a b) or cbrt a * b."
  expect complaint(() => read("v = 1·5 g h"))
    == "A raised dot between digits, as in 1·5, can be read two ways. Write 1.5 or 1 * 5."
  expect complaint(() => read("v = g h^1/3")) == "a^1/3 can be read two ways. Write a^(1/3) or a/3."
  expect complaint(() => read("v = g h^-1/3"))
    == "a^-1/3 can be read two ways. Write a^(-1/3) or a^(-1)/3."
}

// What a factor leaves in doubt, if the wrong thing comes next.
type Doubt = nothing | how_far_its_root_goes | whether_its_power_goes_on

// `value` is for g = 4.
table Factor       | text: Str    | value: F64 | doubt: Doubt {
  name             | "g"          | 4.0        | :nothing
  digit            | "2"          | 2.0        | :nothing
  decimal          | "1.5"        | 1.5        | :nothing
  pi               | "π"          | math.pi    | :nothing
  bracket          | "(g + 1)"    | 5.0        | :nothing
  square           | "g^2"        | 16.0       | :nothing
  raised_square    | "g²"         | 16.0       | :nothing
  tenth_power      | "g^10"       | 1048576.0  | :nothing
  bracketed_one    | "g^(1)"      | 4.0        | :nothing
  bracketed_minus  | "g^(-1)"     | 0.25       | :nothing
  half_power       | "g^(1/2)"    | 2.0        | :nothing
  bracketed_root   | "√(g)"       | 2.0        | :nothing
  squared_root     | "sqrt[g]^2"  | 4.0        | :nothing
  root_in_brackets | "(√g)"       | 2.0        | :nothing
  root_of_number   | "√9"         | 3.0        | :how_far_its_root_goes
  root_of_name     | "sqrt g"     | 2.0        | :how_far_its_root_goes
  root_of_square   | "√g²"        | 4.0        | :how_far_its_root_goes
  root_of_root     | "√√(4 g)"    | 2.0        | :how_far_its_root_goes
  cube_root        | "cbrt 8"     | 2.0        | :how_far_its_root_goes
  negated_root     | "-√g"        | -2.0       | :how_far_its_root_goes
  root_as_power    | "g^√4"       | 16.0       | :how_far_its_root_goes
  first_power      | "g^1"        | 4.0        | :whether_its_power_goes_on
  padded_power     | "g**1.0"     | 4.0        | :whether_its_power_goes_on
  inverse          | "g^−1"       | 0.25       | :whether_its_power_goes_on
  bracket_inverted | "(g + 1)^-1" | 0.2        | :whether_its_power_goes_on
}

fn is_unclear(left: Factor, sign: Str, right: Factor) -> Bool {
  joins_digits = left.text[left.text.size - 1].is_digit() and right.text[0].is_digit()
  match sign {
    " " => left.doubt == :how_far_its_root_goes
    "/" | " / " | "÷" => left.doubt == :whether_its_power_goes_on
    "·" | "⋅" => joins_digits
    else => false
  }
}

test "two factors are refused just if they can be read two ways, and are otherwise read rightly" {
  for left in Factor.all {
    for right in Factor.all {
      for sign in [" ", "*", "×", "·", "⋅", " · ", "/", " / ", "÷", "+"] {
        // A number there has its own advice, and a minus sign subtracts.
        if sign == " " and right.text[0] is '0'..='9' | '-' { continue }

        pair = "{left.text}{sign}{right.text}"
        value = match sign {
          "/" | " / " | "÷" => left.value / right.value
          "+" => left.value + right.value
          else => left.value * right.value
        }

        for text in ["v = g + h + {pair}", "v - ({pair}) = g + h"] {
          if is_unclear(left, sign, right) {
            expect complaint(() => read(text)).contains("can be read two ways")
          } else {
            expect read(text).answer
              .value(4.0, 3.0)
              .is_near(7.0 + value, 1e-9 * (7.0 + value.abs()))
          }
        }
      }
    }
  }
}

test "a root's index isn't taken for the power of what's before it" {
  for text in ["d = 1.72 ³√(T/s)", "w = b ³√a", "w = b³√a", "w = ³√(a b)"] {
    expect complaint(() => read(text))
      == "b³√a can be read two ways. Write b * cbrt(a) or b^3 * √a."
  }

  expect complaint(() => read("d = 1.2 ⁴√(P/n)"))
    == "b⁴√a can be read two ways. Write b * a^(1/4) or b^4 * √a."
  expect complaint(() => read("w = b ²√a"))
    == "b ²√a can be read two ways. Write b * √a or b^2 * √a."

  expect solves("d = 1.72 cbrt(T/s)", 320000.0, 40.0, 34.4)
  expect ["w = b³ √a", "w = b³ * √a"].all(text => solves(text, 8.0, 2.0, 512.0 * (2.0).sqrt()))
  expect solves("Q = 3.5 d²√h", 3.0, 4.0, 63.0)
}

test "a function's name isn't taken for a quantity" {
  expect complaint(() => read("P = log10(V)"))
    == "log10 isn’t a function that a formula can use. If it’s a quantity, write log10 * (…)."
  expect complaint(() => read("P = abs(V)")).starts_with("abs isn’t a function")
  expect complaint(() => read("P = Sqrt(V)")).starts_with("Sqrt isn’t a function")
  expect complaint(() => read("P = rho(V + 1)")).starts_with("rho isn’t a function")

  for text in ["P = rho * (V + 1)", "P = rho (V + 1)", "P = Kv(V + 1)", "P = I(V + 1)"] {
    expect solves(text, 4.0, 4.0, 20.0)
  }

  expect read("F = Pi A").names == ["F", "Pi", "A"] and solves("F = Pi A", 4.0, 4.0, 16.0)
}

// Whether the formula gives this for g = 4 and h = 3.
fn gives(text: Str, value: F64) -> Bool {
  read(text).answer.value(4.0, 3.0).is_near(value, 1e-9 * value.abs())
}

const gaps = ["", " ", "\u{a0}", "\t"]

test "a raised number before a root is a power, or else each way that's advised gives its meaning" {
  for base in Factor.all.filter(it => it is :name | :decimal | :pi | :bracket | :bracketed_root) {
    for (raised, n) in [("²", 2.0), ("³", 3.0), ("⁴", 4.0), ("⁵", 5.0), ("¹²", 12.0)] {
      for before in gaps {
        for after in gaps {
          text = "v = g + {base.text}{before}{raised}{after}√h"
          if after != "" or (raised == "²" and before == "") {
            // Only these three can be powers.
            expect if n <= 4.0 {
              gives(text, 4.0 + base.value.pow(n) * (3.0).sqrt())
            } else {
              complaint(() => read(text)).ends_with("can’t be used in a formula.")
            }

            continue
          }

          (_, some(advice)) = complaint(() => read(text)).cut_text("can be read two ways. Write ")
            else panic("{text} isn't refused for its root")
          (root, some(power)) = advice[..advice.size - 1].cut_text(" or ") else panic("{advice}")
          expect gives("v = 0 b + {root}", 4.0 * (3.0).pow(1.0 / n))
          expect gives("v = 0 b + {power}", (4.0).pow(n) * (3.0).sqrt())
        }
      }
    }
  }
}

test "a raised number that has nothing to be the power of gets the same advice" {
  for start in ["v = g + ", "v=g+", "v = g*", "v = g/", "v = g·", "v = g √"] {
    for raised in ["²", "³", "⁴"] {
      expect complaint(() => read("{start}{raised}√h")).contains("can be read two ways")
    }
  }
}

type Letters = List<u8> where it.size <= 6

test "a name multiplies a bracket, unless it touches it and is long enough to be a function" (
  letters: Letters,
  is_square: Bool,
) {
  name = "K{letters.map(letter => ["a", "Q", "1", "_", "ρ", "é"][letter % 6]).join("")}"
  bracket = if is_square { "[h + 1]" } else { "(h + 1)" }
  for gap in gaps[..] + ["*", " * ", "·"] {
    for text in ["v = 2 {name}{gap}{bracket}", "v/2 = sqrt(1) cbrt[1] {name}{gap}{bracket}"] {
      if gap == "" and letters.size >= 2 {
        expect complaint(() => read(text)).starts_with("{name} ")
          and complaint(() => read(text)).contains("{name} *")
      } else {
        expect gives(text, 32.0)
      }
    }
  }
}
