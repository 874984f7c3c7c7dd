// Reads a script by recursive descent. README.md describes the language.
part parser/compare, parser/expressions, parser/pools

import ./custom_dice { CustomDice }
import ./dice { End }
import ./mistake { Mistake }
import ./syntax {
  Action, Arithmetic, Block, Comparison, Expression, Faces, Form, Link, Operator, Part, Procedure,
  Question, Range, Roll, Script, Slot, Statement, Step, Unary,
}
import ./tokens { Token }

type Parser {
  tokens: List<Token>,
  position: Size = 0,
  expression_count: Size = 0,
  scope: Scope = Scope {},
  procedures: List<Procedure> = [],
  words: Map<Text, Size> = Map(),
  custom_dice: CustomDice = CustomDice(),
}

// The variables of the script, or of the procedure that's being read.
// `variable_count` also counts a slot that was only lent to a range's name.
type Scope { slots: Map<Text, Slot> = Map(), variable_count: Size = 1, is_procedure: Bool = false }

pub fn parse(source: Str) -> Script {
  var parser = Parser { tokens: tokens.split(source) }
  parts = parser.parts() catch TooDeep {} { fail parser.mistake("this is nested too deeply") }
  Script {
    parts,
    variable_count: parser.scope.variable_count,
    words: parser.words.keys(),
    custom_dice: parser.custom_dice.by_rank,
    procedures: parser.procedures,
  }
}

fn Parser.parts(edit self) -> List<Part> {
  var parts = List<Part>()
  loop {
    @skip_line_ends()
    if @next().kind is :end { return parts }
    @refuse_keyword_as_name()
    if @eat("define") {
      @procedures.push(@procedure())
    } else if @eat("compare") {
      parts.push(@compare())
    } else {
      parts.push(if @eat("show") { :question(@question()) } else { :statement(@statement()) })
    }

    @demand_line_end()
  }
}

fn Parser.refuse_keyword_as_name(self) {
  if @next().kind is :keyword and @tokens[@position + 1].text == "=" {
    fail @mistake("`{@next().text}` is part of the language, so choose another name")
  }
}

fn Parser.procedure(edit self) -> Procedure {
  Token { text: name, at, .. } = @new_name(is_taken: @callee_named(@next().text) is not none)
  outer = replace(edit @scope, Scope { is_procedure: true })
  @demand("(")
  while not @eat(")") {
    if not @scope.slots.is_empty() and not @eat(",") { fail @expected("`,` or `)`") }
    parameter = @new_name(is_taken: @scope.slots.has(@next().text))
    _ = @declare(parameter.text)
  }

  parameter_count = @scope.slots.size
  body = @block()
  variable_count = replace(edit @scope, outer).variable_count
  Procedure { at, name, parameter_count, variable_count, body }
}

fn Parser.new_name(edit self, is_taken: Bool) -> Token {
  if @next().kind is not :name { fail @expected("a name") }
  if is_taken { fail @mistake("the name `{@next().text}` is taken") }
  @advance()
}

fn Parser.question(edit self) -> Question {
  start = @position
  @custom_dice.begin_question()
  subject = @expression()
  assumption: Expression? = if @eat("given") { @expression() } else { none }
  var title = @text_since(start)
  if @eat("as") {
    :quoted(label) = @next().kind else fail @expected("a title in quotes")
    title = label
    @position += 1
  }

  @custom_dice.end_question()
  Question { title, subject, assumption }
}

fn Parser.statement(edit self) -> Statement {
  max_depth 1000  // Each `else if` takes one of these.

  @refuse_keyword_as_name()
  if @eat("if") { return :branch(@expression(), @block(), @else_block()) }
  if @eat("while") { return :loop_while(@expression(), @block()) }
  if @eat("repeat") { return :repeat(@expression(), @block()) }
  if @scope.is_procedure and @eat("return") { return :give_back(@expression()) }
  if @next().text == "return" { fail @mistake("`return` has to be inside a `define`") }
  if @next().text is "show" | "compare" | "define" {
    fail @mistake("`{@next().text}` can't be inside \{ }")
  }

  if @next().kind is not :name { fail @expected("a line such as `x = 2d6` or `show x`") }
  @assignment()
}

fn Parser.block(edit self) -> Block {
  @demand("\{")
  var statements = Block()
  loop {
    @skip_line_ends()
    if @eat("}") { return statements }
    if @next().kind is :end { fail @expected("`}`") }
    statements.push(@statement())
    if @next().text != "}" { @demand_line_end() }
  }
}

// An `else` may be on the line of the closing brace, or below it.
fn Parser.else_block(edit self) -> Block {
  after_brace = @position
  @skip_line_ends()
  if @eat("else") {
    return if @next().text == "if" { [@statement()] } else { @block() }
  }

  @position = after_brace
  []
}

fn Parser.assignment(edit self) -> Statement {
  target = @advance()
  if @eat("=") {
    value = @expression()  // This comes first, so that `x = x` can't read a new x.
    return :assign(@declare(target.text), value)
  }

  if @next().text is not "+=" | "-=" { fail @expected("`=`, `+=` or `-=`") }
  sign = @advance()
  slot = @slot_of(target)
  operator = Operator.arithmetic(if sign.text == "+=" { :add } else { :subtract })
  link = Link { at: sign.at, operator, operand: @expression() }
  current = @node(target.at, :variable(slot, target.text))
  :assign(slot, @node(target.at, :chain(current, [link])))
}

fn Parser.declare(edit self, name: Str) -> Slot {
  slot = @scope.slots.get_or_insert(name, @scope.slots.size + 1)
  @scope.variable_count = max(@scope.variable_count, slot + 1)
  slot
}

fn Parser.slot_of(self, name: Token) -> Slot {
  if @scope.slots.get(name.text) is some(slot) { return slot }
  place = if @scope.is_procedure { "in this procedure" } else { "above" }
  fail Mistake { at: name.at, message: "`{name.text}` hasn't been given a value {place}" }
}

fn Parser.next(self) -> read Token { @tokens[@position] }

fn Parser.advance(edit self) -> Token {
  @position += 1
  @tokens[@position - 1]
}

fn Parser.eat(edit self, text: Str) -> Bool {
  if @next().text != text { return false }
  @position += 1
  true
}

fn Parser.demand(edit self, text: Str) {
  if not @eat(text) { fail @expected("`{text}`") }
}

// Reads a number that's written out, with or without a minus.
fn Parser.whole_number(edit self, wanted: Str) -> Int {
  is_negative = @eat("-")
  :number(number) = @next().kind else fail @expected(wanted)
  @position += 1
  if is_negative { -number } else { number }
}

fn Parser.demand_line_end(self) {
  if @next().kind is not :line_end | :end { fail @expected("the end of the line") }
}

fn Parser.skip_line_ends(edit self) {
  while @next().kind is :line_end { @position += 1 }
}

// Returns what has been read since a position, on one line and without comments.
fn Parser.text_since(self, start: Size) -> Text {
  var text = ""
  for at in start..@position {
    if at > start and @tokens[at].at > @tokens[at - 1].at + @tokens[at - 1].text.size {
      text.add(" ")
    }

    text.add(@tokens[at].text)
  }

  text
}

fn Parser.mistake(self, message: Str) -> Mistake { Mistake { at: @next().at, message } }

fn Parser.expected(self, wanted: Str) -> Mistake {
  found = match @next().kind {
    :end => "the end of the script"
    :line_end => "the end of the line"
    :number(_) | :name | :keyword | :symbol | :quoted(_) => "`{@next().text}`"
  }

  @mistake("expected {wanted}, but found {found}")
}
