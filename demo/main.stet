// A small compiler pass. It numbers a program's lines, works out its constants, and finds the
// assignments that nothing reads.
import attributes { Circular, Context, Evaluator, Node, Tree }

type Statement =
  | program
  | constant(Text, List<Text>, Int)  // A name for the sum of other constants and a number.
  | assign(Text, List<Text>)         // A variable, and the ones that its new value reads.
  | print(Text)
  | repeat_while(Text)  // Its children are the loop's body.

type Attribute =
  | line
  | last_line
  | value_of(Text)  // Asked of the program.
  | live_before     // The variables whose values may still be read.
  | live_after

type Value = number(Int) | names(Set<Text>)

fn Value.as_number(self) -> Int {
  if self is :number(number) { number } else { panic("this attribute is a number") }
}

fn Value.as_names(self) -> Set<Text> {
  if self is :names(names) { names } else { panic("this attribute is a set of names") }
}

type At = Context<Statement, Attribute, Value>

fn rule(edit at: At, attribute: Attribute) -> Value {
  match attribute {
    :line => {
      before = at.previous(:last_line) else at.parent(:line) else return :number(0)
      :number(before.as_number() + 1)
    }
    :last_line => at.last_child(:last_line) else at.own(:line)
    :value_of(name) => :number(value_of(edit at, name))
    :live_before => :names(live_before(edit at))
    :live_after => at.next(:live_before) else live_at_end_of_block(edit at)
  }
}

// A loop makes liveness depend on itself. It starts empty, and a set can't grow more often than
// there are variables.
fn circular(attribute: Attribute, variable_count: Size) -> Circular<Value>? {
  if attribute is not :live_before | :live_after { return none }
  Circular { start: :names(Set()), limit: variable_count }
}

fn value_of(edit at: At, name: Str) -> Int {
  for node in at.tree.children(at.node) {
    :constant(defined, terms, offset) = at.tree.item(node) else continue
    if defined == name {
      return offset + terms.sum(term => at.own(:value_of(term)).as_number())
    }
  }

  panic("the sample defines every constant that it uses")
}

fn live_before(edit at: At) -> Set<Text> {
  var live = at.own(:live_after).as_names()
  match at.item() {
    :program | :constant(_, _, _) => {}
    :assign(variable, reads) => {
      live.swap_remove(variable)
      live.extend(reads)
    }
    :print(variable) => live.add(variable)
    :repeat_while(variable) => {
      live.add(variable)
      live.add_all(at.child(0, :live_before).as_names())
    }
  }

  live
}

// The end of a loop's body goes back to its test, and nothing follows the program.
fn live_at_end_of_block(edit at: At) -> Value {
  if at.tree.parent(at.node) is some(parent) and at.tree.item(parent) is :repeat_while(_) {
    return at.get(parent, :live_before)
  }

  :names(Set())
}

const root = Node(0)

fn sample() -> Tree<Statement> {
  var tree = Tree<Statement>.new()
  _ = tree.add(:program)
  _ = tree.add_child(root, :constant("outer", ["inner", "inner"], 2))
  _ = tree.add_child(root, :constant("inner", [], 20))
  _ = tree.add_child(root, :constant("hen", ["egg"], 1))
  _ = tree.add_child(root, :constant("egg", ["inner", "hen"], 0))
  _ = tree.add_child(root, :assign("count", []))
  _ = tree.add_child(root, :assign("carry", []))
  body = tree.add_child(root, :repeat_while("count"))
  _ = tree.add_child(body, :assign("count", ["count", "carry"]))
  _ = tree.add_child(body, :assign("spare", ["count"]))
  _ = tree.add_child(body, :assign("carry", ["count"]))  // Only the next time around reads this.
  _ = tree.add_child(root, :print("count"))
  tree
}

fn main() {
  var facts = Evaluator.new(sample(), rule, circular(_, 3))
  for node in facts.tree.nodes() {
    line = facts.get(node, :line).as_number()
    match copy facts.tree.item(node) {
      :constant(name, _, _) => {
        value = facts.get(root, :value_of(name)) catch problem {
          Console.print("line {line}: {problem}")
          continue
        }

        Console.print("line {line}: {name} is {value.as_number()}")
      }
      :assign(variable, _) => if not facts.get(node, :live_after).as_names().has(variable) {
        Console.print("line {line}: nothing reads this value of {variable}")
      }
      :program | :print(_) | :repeat_while(_) => {}
    }
  }
}
