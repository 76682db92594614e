// Reads a formula such as `1/R = 1/a + 1/b`, and solves it for the first quantity that it names.
import math
import ./expression { Expression, Role }
import ./problem { Problem }
import ./tokens { Token }

// These keep a formula and its names short enough to print.
const max_characters = 120
const max_name_characters = 12

pub data Formula { tokens: List<Token>, names: List<Text>, answer: Expression }
  where names.size == 3

pub fn Formula.name(self, role: Role) -> Text { @names[Int(role)] }

pub fn read(text: Str) -> Formula {
  if text.is_blank() { fail Problem("Write a formula, such as P = V * I.") }
  if text.char_count() > max_characters {
    fail Problem("A formula can have up to {max_characters} characters.")
  }

  tokens = tokens.read(text)
  if tokens.count(token => token == :sign('=')) != 1 {
    fail Problem("A formula needs one equals sign, as in P = V * I.")
  }

  names = three_names(tokens)
  var parser = Parser { tokens, names }
  left = parser.sum()
  parser.expect_sign('=')
  right = parser.sum()
  if parser.next() is not none { fail parser.surprise() }
  if left.roles().count(role => role == :answer) != 1 or right.roles().has(:answer) {
    fail Problem("The answer, {names[0]}, has to appear just once, on the left of the equals sign.")
  }

  Formula { tokens, names, answer: left.solved(right) }
}

fn three_names(tokens: [Token]) -> List<Text> {
  var names = List<Text>()
  for token in tokens {
    :name(name) = token else continue
    if name.char_count() > max_name_characters {
      fail Problem("A name can have up to {max_name_characters} letters, so shorten {name}.")
    }

    if not names.has(name) { names.push(name) }
  }

  if names.size == 3 { return names }
  found = if names.is_empty() { "none" } else { "{names.size}: {names.join(", ")}" }
  advice = if names.size > 3 {
    "Put a number in place of any that stay the same."
  } else {
    "To multiply two, put a space or * between them."
  }

  fail Problem("A chart needs three quantities, and this has {found}. {advice}")
}

type Parser { tokens: List<Token>, names: List<Text>, position: Int = 0 }

fn Parser.next(self) -> Token? { @tokens.get(@position) }

fn Parser.eat(edit self, sign: Char) -> Bool {
  if @next() != Token.sign(sign) { return false }
  @position += 1
  true
}

fn Parser.expect_sign(edit self, sign: Char) {
  if @eat(sign) { return }
  if sign == ')' and @next() is none { fail Problem("A bracket hasn’t been closed.") }
  fail @surprise()
}

fn Parser.surprise(self) -> Problem {
  match @next() {
    none => Problem("The formula isn’t finished.")
    some(:sign(sign)) => Problem("There’s a “{sign}” out of place.")
    else => Problem("There’s a sign missing before a number.")
  }
}

fn Parser.sum(edit self) -> Expression {
  var total = @product()
  loop {
    if @eat('+') {
      total = :sum(total, @product())
    } else if @eat('-') {
      total = :difference(total, @product())
    } else {
      return total
    }
  }
}

fn Parser.product(edit self) -> Expression {
  var total = @signed(), has_just_divided = false
  loop {
    if @eat('/') {
      (total, has_just_divided) = (:quotient(total, @signed()), true)
    } else if @eat('*') {
      (total, has_just_divided) = (:product(total, @signed()), false)
    } else if @is_at_factor() {
      // Handbooks use a/b c for both meanings, and a wrong guess would go on the wall unnoticed.
      if has_just_divided {
        fail Problem("a/b c can be read two ways. Write a/(b c) or a/b * c.")
      }

      total = :product(total, @power())
    } else {
      return total
    }
  }
}

// Whether the next token can multiply what's before it, with no sign between.
fn Parser.is_at_factor(self) -> Bool { @next() is some(:name(_) | :pi | :root(_) | :sign('(')) }

// The degree of the root that comes next, if it has no brackets.
fn Parser.bare_root(self) -> Int? {
  some(:root(degree)) = @next() else return none
  if @tokens.get(@position + 1) == Token.sign('(') { none } else { degree }
}

fn Parser.signed(edit self) -> Expression {
  if @eat('-') { :product(:number(-1.0), @signed()) } else { @power() }
}

fn Parser.power(edit self) -> Expression {
  var bare_root = @bare_root(), total = @atom()
  if @eat('^') {
    is_negative = @eat('-')
    bare_root = bare_root else @bare_root()
    total = :power(total, @exponent(is_negative))
  }

  // In a handbook, √2 g h means √(2 g h), but √3 V I means √3 * V I.
  if bare_root is some(degree) and @is_at_factor() {
    fail Problem(
      if degree == 2 {
        "√a b can be read two ways. Write √(a b) or √a * b."
      } else {
        "cbrt a b can be read two ways. Write cbrt(a b) or cbrt a * b."
      }
    )
  }

  total
}

fn Parser.exponent(edit self, is_negative: Bool) -> F64 {
  is_bare_one = @next() is some(:number(text)) and text.to_float() == 1.0
  exponent = @atom()
  if not exponent.roles().is_empty() {
    fail Problem("A power has to be a number, as in d^2 or L^(1/3).")
  }

  // A power of 1 is more likely the top of a fraction, though d^2/4 is plain division.
  if is_bare_one and @next() == Token.sign('/') {
    fail Problem(
      if is_negative {
        "a^-1/3 can be read two ways. Write a^(-1/3) or a^(-1)/3."
      } else {
        "a^1/3 can be read two ways. Write a^(1/3) or a/3."
      }
    )
  }

  if is_negative { -exponent.value(0.0, 0.0) } else { exponent.value(0.0, 0.0) }
}

fn Parser.atom(edit self) -> Expression {
  token = @next() else fail @surprise()
  if token is :sign(sign) and sign != '(' { fail @surprise() }

  @position += 1
  match token {
    :number(text) => :number(text.to_float() else fail Problem("{text} isn’t a number."))
    :name(name) => :quantity(Role.all[@names.find(name) else panic("every name has been listed")])
    :pi => :number(math.pi)
    :root(degree) => :power(@atom(), 1.0 / F64(degree))
    :sign(_) => {
      inside = @sum()
      @expect_sign(')')
      inside
    }
  }
}
