// Sets a formula as a handbook would print it, with raised powers and real signs.
import ./expression { Role }
import ./formula { Formula }
import ./tokens { Token }

// A piece of the formula. It has a role if it's the name of a quantity.
pub data Run { text: Text, role: Role? = none, is_raised: Bool = false }

pub fn runs(formula: Formula) -> List<Run> {
  var found = List<Run>(), at = 0
  while formula.tokens.get(at) is some(token) {
    if token == :sign('^') {
      power = first_operand(formula.tokens[at + 1..])
      found.push(Run { text: power_text(power), is_raised: true })
      at += 1 + power.size
    } else {
      found.push(Run { text: text_at(formula.tokens, at), role: role_of(token, formula) })
      at += 1
    }
  }

  found
}

fn role_of(token: Token, formula: Formula) -> Role? {
  :name(name) = token else return none
  Role.all.first_where(role => formula.name(role) == name)
}

// The tokens up to the first value that isn't inside brackets, or to the bracket that ends them.
fn first_operand(tokens: [Token]) -> [Token] {
  var depth = 0
  for at, token in tokens {
    if token == :sign('(') { depth += 1 }
    if token == :sign(')') { depth -= 1 }
    if depth == 0 and ends_value(token) { return tokens[..at + 1] }
  }

  tokens
}

// A power that's raised has no need of the brackets round it.
fn power_text(power: [Token]) -> Text {
  bare = if power[0] == :sign('(') { power[1..power.size - 1] } else { power }
  List.filled_by(bare.size, at => text_at(bare, at)).join("")
}

fn ends_value(token: Token) -> Bool { token is :number(_) | :name(_) | :pi | :sign(')') }

fn text_at(tokens: [Token], at: Int) -> Text {
  follows_value = at > 0 and ends_value(tokens[at - 1])
  space = if follows_value { "\u{2009}" } else { "" }
  match tokens[at] {
    :number(text) | :name(text) => "{space}{text}"
    :pi => "{space}π"
    :root(degree) => "{space}{if degree == 2 { "√" } else { "∛" }}"
    :sign('(') => "{space}("
    :sign('-') => if follows_value { " − " } else { "−" }
    :sign('*') => " × "
    :sign('+') => " + "
    :sign('=') => " = "
    :sign(sign) => "{sign}"
  }
}
