# attributes
This package computes facts about the nodes of a tree, when each fact depends on others at the node's parent, children and siblings. Compilers and document processors need that for types, scopes, numbering and layout.

You write one function, the *rule*, which gives an attribute's value at a node and asks for other attributes as it goes. The package works out the order, computes only what's needed, and remembers it. It never recurses, so a tree can be of any depth. If a definition is circular, it either reports the exact cycle or repeats it until it settles, as you choose.

## A first program
Add the package to your program with `stet add DIR me/attributes`, where DIR is this folder. This program counts the words in each part of a book, and the words that come before that part.
```stet
import me/attributes { Context, Evaluator, Tree }

type Attribute = words | word_offset

// The Context's types are those of a node's item, an attribute and a value.
fn rule(edit at: Context<Text, Attribute, Int>, attribute: Attribute) -> Int {
  match attribute {
    :words => at.item().words().count() + at.children(:words).sum()
    :word_offset => {
      before = at.previous(:word_offset) else return at.parent(:word_offset) else 0
      before + (at.previous(:words) else 0)
    }
  }
}

fn main() {
  var tree = Tree<Text>.new()
  book = tree.add("")
  _ = tree.add_child(book, "It was a dark night")
  ending = tree.add_child(book, "The end")

  var facts = Evaluator.new(tree, rule)
  Console.print("{facts.get(ending, :word_offset)} of {facts.get(book, :words)}")
}
```
```output
5 of 7
```
Each node of a `Tree` holds an *item* of your own, which here is a text. The nodes are numbered from 0 in the order that they're added. An `Evaluator` takes the tree and the rule, and each call of its `get` is a *request*. One attribute of one node, such as the book's `words`, is called a *slot*. A request gives the same answer whatever was requested before it.

demo/main.stet is a larger example, with several types of value, a circular attribute and a cycle that's reported.

## Writing a rule
The rule is given a `Context`, here called `at`, through which it reads the tree and asks for other slots. [The calls](#the-calls) are listed below.

- **A rule may be started several times.** If it asks for something that isn't known yet, it's ended by the failure `Waiting`, and run again once that's known. So ask first, and do costly work last. Catching `Waiting` gains nothing, since that run's result and its further requests are ignored.
- **Ask for many slots in one call.** A loop that asks n children one by one restarts the rule n times, and takes time in n². `children`, `get_all` and `outcomes` restart it once.
- **An attribute may hold arguments,** as in `type_of(Text)`, and each different one is remembered separately. It can be made of variants, `data` records, lists, text, whole numbers, Decimals and nodes.
- **Attributes have an order,** which the trait `Ranked` takes from the order of declaration. A record with private fields needs the line `T is Ranked { may read }`. If you write its `precedes` yourself, make it a strict total order, or the order of requests can change a cycle's chain and values.
- **All attributes share one type of value,** so use a variant if they differ. That's also the place for your own errors, such as an unknown name.
- **Put a large value that many nodes pass along in a `Frozen`,** so that it isn't copied. If you edit the tree, also [mark its attribute](#large-values).
- **A helper function takes `edit at: Context<…>`,** and is called as `helper(edit at)`. One that only reads the tree can take `edit tree: TreeView<Item>`, and is called as `helper(edit at.tree)`.

## Cycles
If a slot depends on itself, a request for it fails with a `Problem`. That's `:cycle(chain)`, where `chain.value` lists the slots on the cycle, and none that only lead to it. Each asked for the next, and the last asked for the first. The chain starts at its lowest node, and there at the attribute that's declared first. It prints like this:

    undeclared cycle: hen at node 0 -> egg at node 0 -> hen at node 0

Whatever needs a value from a failed cycle fails with the same Problem. The rest of the tree is unaffected.

### Circular attributes
To allow a cycle, declare every attribute on it circular. The others are called *ordinary*, and a cycle with even one of those on it is still undeclared. Here each node learns the highest item in the tree from its parent and its children, who learn it from that node in turn.
```stet
import me/attributes { Circular, Context, Evaluator, Tree }

type Attribute = highest | is_highest

fn rule(edit at: Context<Int, Attribute, Int>, attribute: Attribute) -> Int {
  match attribute {
    :highest => {
      nearby = max(at.parent(:highest) else 0, at.children(:highest).max() else 0)
      max(at.item(), nearby)
    }
    :is_highest => if at.own(:highest) == at.item() { 1 } else { 0 }
  }
}

fn circular(attribute: Attribute) -> Circular<Int>? {
  if attribute == :highest { Circular { start: 0, limit: 100 } } else { none }
}

fn main() {
  var tree = Tree<Int>.new()
  top = tree.add(3)
  left = tree.add_child(top, 1)
  right = tree.add_child(top, 9)

  var facts = Evaluator.new(tree, rule, circular)
  Console.print("{facts.get(left, :highest)} {facts.get(right, :is_highest)}")
}
```
```output
9 1
```
The slots on the cycle begin at `start`, and are computed again until each is `==` to its last value, so a NaN never settles. If any one slot changes more than `limit` times, they all fail with `:unsettled(chain, limit)`. Values that only grow from `start` settle on the least solution, given a limit of as many times as one can grow. Other rules get the same solution, or the same failure, whichever slot is requested first.

**A rule is run on start values too,** and on others that haven't settled. Any value that it asks for then is computed, and if that fails, so does the cycle, even though it has a solution that wouldn't have asked. So choose a start that your rule can safely be given.

### Choosing a limit
A slot may change more often than it would if you swept through the tree by hand, since it can be run between two changes of its inputs. Once one has changed three times, the package looks for the order of such a sweep. It goes by what your rule has asked for, so you don't give an order, and the nodes' numbers don't matter.

**For totals along a line, 20 is enough** if a few sweeps settle them, and the time is about in proportion to the length. Each total may combine a few of those before it with a term that only rises with the line's end, or only falls, as in page breaks and schedules. The line may run either way, along siblings or ancestors.

**These still need a generous limit,** since the limit that's needed and the time for each node can grow with the tree:
- A line may have feedback all along it, as when a jump's size in an assembler depends on an offset a little further on.
- Values may flow both ways between neighbors, and change many times.
- One cycle may have several lines, each with an end of its own, such as sections that each depend on their own length and on the whole document's.

The first passes can give a line's end a value that no sweep by hand would. That's harmless if the totals only rise with the end, or only fall. A term that does both may be led to another solution, or swing between two values until it fails, even though sweeps from `start` would settle.

### Carrying on past a failure
A slot's *outcome* is its value, or its Problem if it has failed. A rule that asks with `outcome` or `outcomes` is handed that, and carries on. This one lists its children's problems.
```stet
import me/attributes { Context, Evaluator, Node, Problem, Slot, Tree }

type Attribute = value | errors
type Value = number(Int) | problems(List<Problem<Attribute>>)

// A child's item is the node that it takes its value from, if any.
fn rule(edit at: Context<Node?, Attribute, Value>, attribute: Attribute) -> Value {
  match attribute {
    :value => at.get(at.item() else return :number(1), :value)
    :errors => {
      slots = at.tree.children(at.node).map(node => Slot { node, attribute: Attribute.value })
      var problems = List<Problem<Attribute>>()
      for outcome in at.outcomes(slots) {
        if outcome is :problem(problem) { problems.push(problem) }
      }

      :problems(problems)
    }
  }
}

fn main() {
  var tree = Tree<Node?>.new()
  file = tree.add(none)
  _ = tree.add_child(file, Node(1))
  _ = tree.add_child(file, none)

  var facts = Evaluator.new(tree, rule)
  if facts.get(file, :errors) is :problems(problems) {
    for problem in problems { Console.print("{problem}") }
  }
}
```
```output
undeclared cycle: value at node 1 -> value at node 1
```
- **The outcomes come in the order asked,** and one failure doesn't keep the later slots from being computed, unless the rule's own slot fails with it. Match a problem with `:cycle(chain)` or `:unsettled(chain, limit)` to read it.
- **What the rule gives is a value like any other,** so those that read it don't fail. The slot that failed stays failed, and a request for it fails with the problem that the rule was handed.
- **A rule can't carry on past a cycle that it's on.** Asking for an outcome is a link like any other, and the slots on a cycle fail together. So gather errors in an attribute that the failing ones don't ask for. A circular attribute is handed the values so far of its own cycle, and the problems of slots outside it.

## Editing the tree
An Evaluator's tree can't change. To edit between requests, make an `Editor` in its place. It takes the same rule, and keeps the answers that still hold.
```stet
import me/attributes { Context, Tree }
import me/attributes/editor { Editor }

type Attribute = words | word_offset

fn rule(edit at: Context<Text, Attribute, Int>, attribute: Attribute) -> Int {
  match attribute {
    :words => at.item().words().count() + at.children(:words).sum()
    :word_offset => {
      before = at.previous(:word_offset) else return at.parent(:word_offset) else 0
      before + (at.previous(:words) else 0)
    }
  }
}

fn main() {
  var tree = Tree<Text>.new()
  book = tree.add("")
  opening = tree.add_child(book, "It was a dark night")
  ending = tree.add_child(book, "The end")

  var facts = Editor.new(tree, rule)
  Console.print("{facts.get(ending, :word_offset)} of {facts.get(book, :words)}")

  // After this, "The end" isn't counted again.
  facts.replace(opening, "It rained")
  Console.print("{facts.get(ending, :word_offset)} of {facts.get(book, :words)}")

  facts.attach(book, 0, facts.add("Chapter one"))
  Console.print("{facts.get(ending, :word_offset)} of {facts.get(book, :words)}")
}
```
```output
5 of 7
2 of 4
4 of 6
```
A request gives what a new Evaluator would on the edited tree, or the same failure. You declare no dependencies, since the Editor notes all that your rule reads.

**But values that are `==` count as the same, and that ignores the order of a Map or a Set.** So keep an order that matters in a List. If the root gives a Map of its fields' sizes, and each field adds up those before it, then moving the second field to the front leaves both with an offset of 0.

An edit runs no rule. It puts the answers that depend on it *in doubt*, and `peek` shows none of those until a request needs them. Then a slot that had a value is run again only if something that it read has changed. A value or a problem that comes out `==` is no change, except for [large values](#large-values) and [long chains](#long-chains). A settled cycle is run again only if an input has changed or joined it, and then from its start values, with its whole limit.

### Time and memory
- **The time goes by what depends on the edit.** `attach` and `detach` also go through the later siblings, and `attach` through the ancestors. So detach many siblings from last to first, since first to last takes time in n². Checking a cycle whose inputs are in doubt takes its passes again, without your rule.
- **A rule depends on just what it reads.** `at.child(0, a)` isn't affected by the later children, but `at.tree.children(node)` is, even if you only use its size.
- **The memory goes by how much your rule reads,** including in every pass of a cycle. For the rule above it's about 800 bytes for each node, and the first request takes about three times as long as an Evaluator's. If each of n siblings searches the others' items, the memory is in n². An Evaluator notes nothing, so use one if you never edit.
- **An Editor never drops a node, or a slot that was once needed,** even after a `detach`. If you keep adding new nodes or attributes, make a new Editor with a new tree now and then.

### Large values
Put a large value that many nodes pass along, such as a table of names or a nested scope, in a `Frozen`. For an Editor, also mark **every attribute whose value holds it**. To do that, write a function that takes an attribute and returns true for those, and pass it as in `Editor.new(tree, rule, is_large: holds_table)`.

A marked attribute is never compared with what it was before an edit. It's only computed again if something that it read has changed, but it then counts as changed, so its readers are run again too. Leave the small attributes that read it unmarked, so that a change can stop at those. An old value of a marked attribute is dropped as soon as a request finds that an attribute which it read has changed, so old versions don't pile up.

Without the mark the answers are the same, but each node compares its old value with its new one. With n nodes and a value of size n, one edit can then take time in n², which is half a minute for 40,000. Each node also keeps the version from when it was last requested, so editing and requesting 1,000 of 10,000 nodes in turn keeps 1,000 tables, or a gigabyte.

### Long chains
A problem whose chain has more than 100 slots is treated much like a large value, with no mark. That never changes an answer, but it can cost extra runs of your rule in two ways:
- An answer that was computed from the chain may be forgotten while it's in doubt, once a request that didn't need it has found a change in something that it depends on. It's then computed again, and counts as changed.
- A request may replace such a cycle by one of the same length and first slot. Once 100 values of one attribute that were computed from a long chain have come out different, the rest of them count as changed, for that request.

## The calls
| Tree | |
|-|-|
| `Tree.new()`, `add(item)`, `add_child(parent, item)` | These build it from the root down. |
| `add(item, children)` | This builds it from the leaves up. |
| `Tree.unfold(root, split)` | This builds it from a structure of your own, whose parts it may borrow. |
| `replace`, `attach`, `detach` | These edit it as an Editor does, before you hand it over. |
| `item`, `parent`, `children`, `previous`, `next`, `position`, `nodes`, `size`, `has` | These read it. |

| Evaluator | |
|-|-|
| `Evaluator.new(tree, rule, circular)` | It takes the tree, which you can then read as `.tree`. `circular` may be left out. |
| `get(node, attribute)` | It returns the value, or fails with a `Problem`. |
| `peek(node, attribute)` | It returns the value if that's known, and computes nothing. |

| Context, in a rule | |
|-|-|
| `node`, `item()`, `tree` | These say where the rule is. `tree` is a `TreeView`, which has a Tree's calls for reading. |
| `own(a)`, `child(position, a)`, `get(node, a)` | These ask for one attribute. |
| `parent(a)`, `previous(a)`, `next(a)`, `last_child(a)` | These do too, but return none if there's no such node. |
| `children(a)`, `get_all(slots)` | These ask for many at once. You write a slot as `Slot { node, attribute }`. |
| `outcome(node, a)`, `outcomes(slots)` | These ask for one or many, and carry on if they've failed. An `Outcome` is `:value(v)` or `:problem(p)`. |

| Editor | |
|-|-|
| `Editor.new(tree, rule, circular, is_large)` | It's made as an Evaluator is. `is_large` marks the attributes that hold [large values](#large-values), and may be left out too. |
| `.tree`, `get`, `peek` | These are as for an Evaluator. |
| `replace(node, item)` | It gives a node another item. That's a change even if they're equal. |
| `add(item)` | It adds a root, which has the next number, and returns it. |
| `attach(parent, position, child)` | It puts a root among a node's children, at a position from 0 to their number. |
| `detach(node)` | It makes a node a root, with all that's below it. The node keeps its number, and can still be requested and edited. |

These mistakes are checked as the program runs, and panic:
- You pass a node whose number isn't in the tree, to any call but `has`. A node is only a number, so one from another tree isn't noticed if this tree has that number too.
- You attach a node at a position that's out of range, or to or below itself.
- You give a node a second parent, or ask for a child that isn't there.
- Your rule fails with `Waiting` without having asked for anything.

## What's proved
These are proved for an Evaluator:
- **An ordinary attribute is completed at most once at each node,** and has the value from that run.
- **Only what's needed is computed.** A request runs the rule only for its own slot, and for slots that its earlier runs asked for.
- **A chain is exact.** Each of its slots asked for the next, the last asked for the first, and none is listed twice. An undeclared cycle has an ordinary attribute on it, and starts at its lowest node. Of its slots at that node, it starts at the first by `Ranked`, provided that `Ranked` is a consistent order.
- **The order of requests can't change a value, or turn it into a failure, if no attribute is circular and your rule is never handed a problem.** For slots that are circular or are handed a problem, that's only tested, and the proof for the other slots relies on it. Which problem a failed slot gets is only tested.
- **A problem that your rule is handed is the one that a request for that slot fails with.** `outcomes` gives an outcome for each slot, in the order asked, and doesn't restart your rule if they're all known.
- An ordinary attribute only fails if it asked for a slot that failed. That it carries on if it asked for that slot's outcome is only tested.
- An ordinary attribute's rule is never handed a value that could still change.
- If a rule catches `Waiting` and asks for more in that run, those requests fail and compute nothing.
- Once a slot has an outcome, its rule is never run again, and that outcome never changes.
- A request that ends has left its slot with an outcome, and `get` returns the value that `peek` then shows. Requesting a known value changes nothing.

These are proved for trees and an Editor:
- A tree's links agree, after any edits: each child knows its parent and its position, and `previous` and `next` return the siblings on either side.
- Attaching or detaching changes that one link and the later siblings' positions, and no other link or item.
- The list of changes for attaching or detaching misses nothing that a rule could read. Noting what your rule has read, and finding the answers that an edit affects, are only tested.
- The step that updates the answers for an edit may hide one, but never adds one or changes one.
- Between two edits, an ordinary attribute is completed at most once at each node, and no outcome changes once it's known. `get` returns the value that `peek` then shows, or fails with the problem that a rule would be handed for that slot.
- A request runs the rule only for its own slot, and for slots that were asked for on the way. An Editor may replay a run from before an edit, in place of running your rule. That a replay asks for what your rule would is only tested.

The proofs have these limits:
- They don't show that a request ends, or that it doesn't panic. None is about limits, time or memory.
- The code is generic, and is proved for the types of item, attribute and value that this package itself uses, and not for yours. Your release doesn't prove it again, unless a claim of your own rests on it, as one on a function that calls `get` does. That proof may not be found for every type. It fails if your type of attribute has just one case that holds nothing, so add a second.
- They go by a log of the rule's runs (history.stet), which only proofs can read. That the log has every run, with what your rule really asked for and gave, is only tested.
- A proof can't see into your rule. It's proved that `Context.get`, `get_all`, `outcome` and `outcomes` ask only for the slots that they're given, and assumed that a rule has no other way to reach a slot. The proof about order also assumes that a rule does the same whenever it's handed the same values (`are_of_one_rule` in answers_order.stet).

## What's only tested
These are tested on random rules, whose dependencies change with their values:
- Circular attributes' values don't depend on the order of requests, and nor do those of rules that are handed problems, or which problem a slot gets.
- Each value is what its rule gives from the final values and problems, so a cycle has really settled.
- A rule that asks for an outcome carries on, unless it shares a cycle with the slot that failed. Where nothing fails, asking for outcomes gives the same values as asking for values.
- Ordinary attributes compute just what plain recursion does, and find the same cycles. Circular ones whose values only rise or only fall match plain iteration.
- An unsettled chain starts at a slot that ran more often than its limit, has only circular attributes, and is a shortest cycle through that slot.
- Lines of up to 400 totals settle within a limit of 20, for about the cost of sweeps by hand, and get the same values.

**That an Editor never gives a stale answer is tested, and not proved.** Random rules that read the tree in every way are given random edits, and these are checked:
- Each request gives a new Evaluator's value, or its failure and chain, and `peek` shows that value or nothing.
- `peek` still shows each value that depends on no edit.
- The rule is run only for slots that a new Evaluator would run it for. A slot or a cycle that had a value is run again only for a change, and an equal problem isn't one. A marked attribute that's computed again is.
- Changing an item back and forth doesn't make what the Editor keeps grow. It keeps only the version of a marked table that's in use, and no value outlasts a long chain that it holds.

Examples test the rest, such as that a limit allows exactly that many changes, and that `parent`, `next` and the like ask the right nodes. Depth and speed are tested on trees of up to a million nodes. Programs outside the package are released with ten types of attribute, and the programs on this page are run.
