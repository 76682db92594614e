// Cuts a formula's text into numbers, names and signs.
import scan
import unicode
import ./problem { Problem }

pub type Token = number(Text) | name(Text) | sign(Char) | pi | root(degree: Int)

const digits = ascii_set("0123456789")
const digits_and_point = ascii_set("0123456789.")
const raised_digits = "⁰¹²³⁴⁵⁶⁷⁸⁹".chars.list()

// A shorter name before a bracket is a quantity, as in Kv(p + 1).
const shortest_function = 3

// Other ways to write a sign, as a formula that's copied from a handbook may have.
const spellings: List<(Text, Text)> = [
  ("**", "^"), ("×", "*"), ("·", "*"), ("⋅", "*"), ("÷", "/"), ("−", "-"), ("–", "-"),
  ("²", "^2 "), ("³", "^3 "), ("⁴", "^4 "), ("π", " pi "), ("√", " sqrt "), ("[", "("), ("]", ")"),
  ("\u{a0}", " "),
]

pub fn read(formula: Str) -> List<Token> {
  if has_dot_between_digits(formula) {
    fail Problem(
      "A raised dot between digits, as in 1·5, can be read two ways. Write 1.5 or 1 * 5."
    )
  }

  if doubtful_index(formula) is some(index) { fail two_meanings(index) }

  var text: Text = formula
  for (spelling, plain) in spellings { text = text.replace(spelling, plain) }

  var input = scan.new(text), tokens = List<Token>()
  while input.skip_to_token() is not none { tokens.push(read_token(edit input)) }
  tokens
}

// Older books use a raised dot as a decimal point, and newer ones to multiply.
fn has_dot_between_digits(formula: Str) -> Bool {
  chars = formula.chars.list()
  any i in 2..chars.size {
    chars[i - 2].is_digit() and chars[i - 1] is '·' | '⋅' and chars[i].is_digit()
  }
}

// The raised number that touches a √, if it could be the root's index or else a power. A square
// root needs no index, so the ² of d²√h is a power.
fn doubtful_index(formula: Str) -> List<Char>? {
  chars = formula.chars.list()
  for at, char in chars {
    if char != '√' { continue }
    start = (chars[..at].find_last_where(it => not raised_digits.has(it)) else -1) + 1
    is_square = chars[start..at] == ['²'] and start > 0 and can_end_value(chars[start - 1])
    if start < at and not is_square { return chars[start..at].list() }
  }

  none
}

fn can_end_value(char: Char) -> Bool { is_part_of_name(char) or char is '.' | ')' | ']' }

fn two_meanings(index: [Char]) -> Problem {
  raised = index.map(char => "{char}").join("")
  plain = index.filter_map(char => raised_digits.find(char)).map(digit => "{digit}").join("")
  (typed, root) = match plain {
    "2" => ("b ²√a", "√a")
    "3" => ("b³√a", "cbrt(a)")
    else => ("b{raised}√a", "a^(1/{plain})")
  }

  Problem("{typed} can be read two ways. Write b * {root} or b^{plain} * √a.")
}

fn read_token(edit input: scan.Scanner) -> Token {
  next = input.peek() else panic("there's a character left")
  if next.is_digit() or next == '.' { return :number(read_number(edit input)) }
  if unicode.is_letter(next) { return read_word(edit input) }
  if next == ',' {
    fail Problem("Write numbers without commas, as in 1500 or 2.5.")
  }

  if not "=+-*/^()".chars.any(sign => sign == next) {
    fail Problem("“{next}” can’t be used in a formula.")
  }

  _ = input.eat("{next}")
  :sign(next)
}

fn is_part_of_name(char: Char) -> Bool { unicode.is_letter(char) or char.is_digit() or char == '_' }

fn read_number(edit input: scan.Scanner) -> Text {
  start = input.offset()
  input.skip_while(digits_and_point)

  // The e of 2e5 is part of the number, but the one in 2e or 2e+x is a name.
  var ahead = input
  if ahead.eat("e") or ahead.eat("E") {
    _ = ahead.eat("-") or ahead.eat("+")
    if not ahead.eat_while(digits).is_empty() { input = ahead }
  }

  input.text_since(start)
}

fn read_word(edit input: scan.Scanner) -> Token {
  text = input.eat_chars_while(is_part_of_name)
  match text {
    "pi" => :pi
    "sqrt" => :root(2)
    "cbrt" => :root(3)
    "sin" | "cos" | "tan" | "log" | "ln" | "exp" =>
      fail Problem("A formula is made of sums, products and powers, so it can’t use {text}.")
    _ if text.char_count() >= shortest_function and input.peek() == '(' => fail Problem(
      "{text} isn’t a function that a formula can use. If it’s a quantity, write {text} * (…)."
    )
    else => :name(text)
  }
}
