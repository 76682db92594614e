// Arithmetic on a formula's three quantities.

// The answer is the first quantity that a formula names. The other two are its inputs.
pub type Role = answer | first | second

pub const inputs = [Role.first, Role.second]

pub fn Role.other_input(self) -> Role {
  if self == :first { :second } else { :first }
}

pub type Expression =
  | number(F64)
  | quantity(Role)
  | sum(Expression, Expression)
  | difference(Expression, Expression)
  | product(Expression, Expression)
  | quotient(Expression, Expression)
  | power(Expression, F64)

// The value for these inputs. It's NaN or infinite where there's none, as for the root of -1.
pub fn Expression.value(self, first: F64, second: F64) -> F64 {
  match self {
    :number(number) => number
    :quantity(:first) => first
    :quantity(:second) => second
    :quantity(:answer) => F64.nan()
    :sum(a, b) => a.value(first, second) + b.value(first, second)
    :difference(a, b) => a.value(first, second) - b.value(first, second)
    :product(a, b) => a.value(first, second) * b.value(first, second)
    :quotient(a, b) => a.value(first, second) / b.value(first, second)
    :power(base, exponent) => base.value(first, second).pow(exponent)
  }
}

// The value to a power, with the power moved inside any root. So the square of sqrt(a - b) is
// a - b, even where that's negative.
pub fn Expression.raised(self, power: F64, first: F64, second: F64) -> F64 {
  match self {
    :product(a, b) => a.raised(power, first, second) * b.raised(power, first, second)
    :quotient(a, b) => a.raised(power, first, second) / b.raised(power, first, second)
    :power(base, exponent) => base.raised(power * exponent, first, second)
    else => @value(first, second).pow(power)
  }
}

// Each use of a quantity, from left to right.
pub fn Expression.roles(self) -> List<Role> {
  match self {
    :number(_) => []
    :quantity(role) => [role]
    :sum(a, b) | :difference(a, b) | :product(a, b) | :quotient(a, b) => a.roles() + b.roles()
    :power(base, _) => base.roles()
  }
}

// The powers that would undo the roots and powers round the outside of this expression.
pub fn Expression.undoing_powers(self) -> List<F64> {
  match self {
    :product(a, b) | :quotient(a, b) => a.undoing_powers() + b.undoing_powers()
    :power(base, exponent) => base.undoing_powers().map(inner => inner / exponent)
    else => [1.0]
  }
}

// Rearranges `self = other` into `answer = …`. The answer has to be in `self` just once.
pub fn Expression.solved(take self, take other: Expression) -> Expression {
  match take self {
    :number(_) | :quantity(_) => other
    :sum(a, b) if a.has_answer() => a.solved(:difference(other, b))
    :sum(a, b) => b.solved(:difference(other, a))
    :difference(a, b) if a.has_answer() => a.solved(:sum(other, b))
    :difference(a, b) => b.solved(:difference(a, other))
    :product(a, b) if a.has_answer() => a.solved(:quotient(other, b))
    :product(a, b) => b.solved(:quotient(other, a))
    :quotient(a, b) if a.has_answer() => a.solved(:product(other, b))
    :quotient(a, b) => b.solved(:quotient(a, other))
    :power(base, exponent) => base.solved(other.before_power(exponent))
  }
}

// What gives this when it's raised to `exponent`. No square root is negative, and squaring would
// hide that, so the value goes through a root that has no answer there.
fn Expression.before_power(take self, exponent: F64) -> Expression {
  inverse = 1.0 / exponent
  if inverse % 2.0 == 0.0 { :power(:power(self, 0.5), 2.0 * inverse) } else { :power(self, inverse) }
}

fn Expression.has_answer(self) -> Bool { @roles().has(:answer) }
