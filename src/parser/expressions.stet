// Expressions, from the loosest operator to the tightest.
part of parser

type Level = disjunction | conjunction | comparison | sum | product

fn operator_at(level: Level, text: Str) -> Operator? {
  match (level, text) {
    (:disjunction, "or") => :either
    (:conjunction, "and") => :both
    (:comparison, _) => :compare(try comparison_named(text))
    (:sum, "+") => :arithmetic(:add)
    (:sum, "-") => :arithmetic(:subtract)
    (:product, "*") => :arithmetic(:multiply)
    (:product, "/") => :arithmetic(:divide)
    (:product, "%") => :arithmetic(:remainder)
    else => none
  }
}

fn comparison_named(text: Str) -> Comparison? {
  Comparison.all.first_where(comparison => comparison.symbol == text)
}

fn Parser.node(edit self, at: Size, take form: Form) -> Expression {
  @expression_count += 1
  Expression { id: @expression_count, at, form }
}

fn Parser.expression(edit self) -> Expression { @chain(:disjunction) }

fn Parser.chain(edit self, level: Level) -> Expression {
  first = @operand(level)
  var links = List<Link>()
  while operator_at(level, @next().text) is some(operator) {
    if level is :comparison and not links.is_empty() {
      fail @mistake("join two comparisons with `and`")
    }

    links.push(Link { at: @advance().at, operator, operand: @operand(level) })
  }

  if links.is_empty() { first } else { @node(first.at, :chain(first, links)) }
}

fn Parser.operand(edit self, level: Level) -> Expression {
  // A pair of brackets takes five of these. Without a limit, the stack could run out.
  max_depth 1000

  at = @next().at
  match level {
    :disjunction => @chain(:conjunction)
    :conjunction if @eat("not") => @node(at, :unary(:opposite, @operand(level)))
    :conjunction => @chain(:comparison)
    :comparison => @chain(:sum)
    :sum => @chain(:product)
    :product if @eat("-") => @node(at, :unary(:negative, @operand(level)))
    :product => @pool()
  }
}

fn Parser.atom(edit self) -> Expression {
  if @eat("(") {
    inner = @expression()
    @demand(")")
    return inner
  }

  token = copy @next()
  form: Form = match token.kind {
    :number(number) => :constant(:number(number))
    :quoted(word) => :constant(:word(@words.get_or_insert(word, @words.size)))
    :keyword if token.text is "yes" | "no" => :constant(:truth(token.text == "yes"))
    :symbol if token.text == "[" => return @node(token.at, :gather(@expression_list("[", "]")))
    :keyword if token.text is "highest" | "lowest" => return @call()
    :name if @tokens[@position + 1].text == "(" => return @call()
    :name => :variable(@slot_of(token), token.text)
    :keyword | :symbol | :line_end | :end => fail @expected("a value")
  }

  @position += 1
  @node(token.at, form)
}

// The built-in functions are operators that are written as calls.
fn Parser.callee_named(self, name: Str) -> Callee? {
  match name {
    "min" => :many(:min)
    "max" => :many(:max)
    "abs" => :one(:absolute)
    "total" => :one(:total)
    "size" => :one(:size)
    "highest" => :face_at(:highest)
    "lowest" => :face_at(:lowest)
    else => :procedure(try @procedures.find_where(procedure => procedure.name == name))
  }
}

type Callee = one(Unary) | face_at(End) | many(Arithmetic) | procedure(Size)

fn Parser.call(edit self) -> Expression {
  Token { text: name, at, .. } = @advance()
  callee = @callee_named(name)
    else fail Mistake { at, message: "`{name}` hasn't been defined above" }
  arguments = @expression_list("(", ")")
  form: Form = match (callee, arguments.size) {
    (:procedure(index), given) => {
      wanted = @procedures[index].parameter_count
      if given != wanted {
        fail Mistake { at, message: "`{name}` takes {wanted.with_noun("value", "values")}" }
      }

      :call(index, arguments)
    }
    (:one(operator), 1) => :unary(operator, arguments[0])
    (:face_at(end), 1) => :unary(:only_face, @with_step(arguments[0], Step {
      at,
      action: :keep(end),
      argument: @number_at(at, 1),
    }))
    (:one(_) | :face_at(_), _) => fail Mistake { at, message: "`{name}` takes 1 value" }
    (:many(_), 0 | 1) => fail Mistake { at, message: "`{name}` takes 2 or more values" }
    (:many(kind), _) => :chain(arguments[0], arguments[1..].map(operand => Link {
      at,
      operator: :arithmetic(kind),
      operand,
    }))
  }

  @node(at, form)
}

fn Parser.expression_list(edit self, open: Str, close: Str) -> List<Expression> {
  @demand(open)
  var items = List<Expression>()
  while not @eat(close) {
    if not items.is_empty() and not @eat(",") { fail @expected("`,` or `{close}`") }
    items.push(@expression())
  }

  items
}
