// Arithmetic on a formula's three quantities.

// The answer is the first quantity that a formula names. The other two are its inputs.
pub type Role = answer | first | second

pub const inputs = [Role.first, Role.second]

pub fn Role.other_input(self) -> Role {
  if self == :first { :second } else { :first }
}

pub type Expression =
  | number(F64)
  | quantity(Role)
  | sum(Expression, Expression)
  | difference(Expression, Expression)
  | product(Expression, Expression)
  | quotient(Expression, Expression)
  | power(Expression, F64)

// The value for these inputs. It's NaN or infinite where there's none, as for the root of -1.
pub fn Expression.value(self, first: F64, second: F64) -> F64 { @reckon(first, second).value }

// A value, and about how far the rounding of floats can have moved it.
data Reckoning { value: F64, noise: F64 }

fn Reckoning.of(number: F64) -> Reckoning {
  Reckoning { value: number, noise: 1e-15 * number.abs() }
}

// Terms that cancel give 0, where floats would make 3 × 0.1 - 0.3 into 5.6e-17.
fn Reckoning.plus(self, other: Reckoning, sign: F64) -> Reckoning {
  (total, noise) = (@value + sign * other.value, @noise + other.noise)
  Reckoning { value: if total.abs() < noise { 0.0 } else { total }, noise }
}

fn Reckoning.times(self, other: Reckoning) -> Reckoning {
  noise = @noise * other.value.abs() + other.noise * @value.abs()
  Reckoning { value: @value * other.value, noise }
}

fn Reckoning.over(self, other: Reckoning) -> Reckoning {
  value = @value / other.value
  Reckoning { value, noise: (@noise + other.noise * value.abs()) / other.value.abs() }
}

fn Reckoning.to_power(self, exponent: F64) -> Reckoning {
  value = @value.pow(exponent)
  noise = if @value == 0.0 { 0.0 } else { @noise * (exponent * value / @value).abs() }
  Reckoning { value, noise }
}

fn Expression.reckon(self, first: F64, second: F64) -> Reckoning {
  match self {
    :number(number) => Reckoning.of(number)
    :quantity(:first) => Reckoning.of(first)
    :quantity(:second) => Reckoning.of(second)
    :quantity(:answer) => Reckoning.of(F64.nan())
    :sum(a, b) => a.reckon(first, second).plus(b.reckon(first, second), 1.0)
    :difference(a, b) => a.reckon(first, second).plus(b.reckon(first, second), -1.0)
    :product(a, b) => a.reckon(first, second).times(b.reckon(first, second))
    :quotient(a, b) => a.reckon(first, second).over(b.reckon(first, second))
    :power(base, exponent) => base.reckon(first, second).to_power(exponent)
  }
}

// The value to a power, with the power moved inside any root. So the square of sqrt(a - b) is
// a - b, even where that's negative.
pub fn Expression.raised(self, power: F64, first: F64, second: F64) -> F64 {
  match self {
    :product(a, b) => a.raised(power, first, second) * b.raised(power, first, second)
    :quotient(a, b) => a.raised(power, first, second) / b.raised(power, first, second)
    :power(base, exponent) => base.raised(power * exponent, first, second)
    else => @value(first, second).pow(power)
  }
}

// Each use of a quantity, from left to right.
pub fn Expression.roles(self) -> List<Role> {
  match self {
    :number(_) => []
    :quantity(role) => [role]
    :sum(a, b) | :difference(a, b) | :product(a, b) | :quotient(a, b) => a.roles() + b.roles()
    :power(base, _) => base.roles()
  }
}

// The powers that would undo the roots and powers round the outside of this expression.
pub fn Expression.undoing_powers(self) -> List<F64> {
  match self {
    :product(a, b) | :quotient(a, b) => a.undoing_powers() + b.undoing_powers()
    :power(base, exponent) => base.undoing_powers().map(inner => inner / exponent)
    else => [1.0]
  }
}

// Rearranges `self = other` into `answer = …`. The answer has to be in `self` just once.
pub fn Expression.solved(take self, take other: Expression) -> Expression {
  match take self {
    :number(_) | :quantity(_) => other
    :sum(a, b) if a.has_answer() => a.solved(:difference(other, b))
    :sum(a, b) => b.solved(:difference(other, a))
    :difference(a, b) if a.has_answer() => a.solved(:sum(other, b))
    :difference(a, b) => b.solved(:difference(a, other))
    :product(a, b) if a.has_answer() => a.solved(:quotient(other, b))
    :product(a, b) => b.solved(:quotient(other, a))
    :quotient(a, b) if a.has_answer() => a.solved(:product(other, b))
    :quotient(a, b) => b.solved(:quotient(a, other))
    :power(base, exponent) => base.solved(other.before_power(exponent))
  }
}

// What gives this when it's raised to `exponent`. No square root is negative, and squaring would
// hide that, so the value goes through a root that has no answer there.
fn Expression.before_power(take self, exponent: F64) -> Expression {
  inverse = 1.0 / exponent
  if inverse % 2.0 == 0.0 {
    :power(:power(self, 0.5), 2.0 * inverse)
  } else {
    :power(self, inverse)
  }
}

fn Expression.has_answer(self) -> Bool { @roles().has(:answer) }
