// Turns coefficients into a program, in transposed form: the newest sample is multiplied by every
// coefficient, which is what lets them share one graph, and it's the partial sums that are delayed.
import ./digits { Coefficient, Term }
import ./graph { Graph }
import ./program { Instruction, Register }

// A register, and whether it holds the negative of what's wanted. Carrying the sign along lets an
// addition turn into a subtraction, where negating would cost an extra one.
data Signed { register: Register, is_negated: Bool }

type Emitter {
  graph: Graph,
  code: List<Instruction> = [:input],
  products: Map<Int, Register> = Map.of_pairs([(1, 0)]),  // by the positive multiple that they hold
}

pub fn emit(coefficients: [Coefficient]) -> List<Instruction> {
  last = coefficients.find_last_where(coefficient => coefficient != 0) else return [:zero]
  var emitter = Emitter { graph: Graph.of(coefficients) }
  var total = emitter.product(coefficients[last])
  for coefficient in reverse coefficients[..last] {
    total.register = emitter.push(:delay(total.register))
    if coefficient != 0 {
      product = emitter.product(coefficient)
      total = emitter.sum(total, product)
    }
  }

  if total.is_negated {
    zero = emitter.push(:zero)
    _ = emitter.push(:subtract(zero, total.register))
  }

  take emitter.code
}

fn Emitter.push(edit self, instruction: Instruction) -> Register {
  register = @code.size
  @code.push(instruction)
  register
}

fn Emitter.sum(edit self, a: Signed, b: Signed) -> Signed {
  register = @push(match (a.is_negated, b.is_negated) {
    (false, true) => :subtract(a.register, b.register)
    (true, false) => :subtract(b.register, a.register)
    else => :add(a.register, b.register)
  })

  Signed { register, is_negated: a.is_negated and b.is_negated }
}

// Emits a multiple of the sample the first time that it's needed, so unused recipes cost nothing.
fn Emitter.product(edit self, multiple: Int) -> Signed {
  size = multiple.abs()
  register = @products.get(size) else @new_product(size)
  @products[size] = register
  Signed { register, is_negated: multiple < 0 }
}

fn Emitter.new_product(edit self, multiple: Int) -> Register {
  term = Term.of(multiple)
  if term.shift > 0 {
    odd = @product(term.odd)
    return @push(:shift(odd.register, term.shift))
  }

  recipe = @graph.recipes.get(multiple) else panic("the graph builds every odd part that's used")
  shifted = @product(recipe.shifted.value())
  unshifted = @product(recipe.unshifted)
  @sum(shifted, unshifted).register
}
