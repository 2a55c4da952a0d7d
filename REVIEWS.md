# Reviews

## 2027-01-07, at 7d36c12
I found three bugs, and each is a very slow request after an edit. I found no wrong answer that the rules forbid, and no panic.

### What I tried
All of it was through callers outside the project, built with `stet build`.
- **Random rules and edits,** on 32,000 trees that began with up to 40 nodes. The rules mixed values and outcomes, ordinary and circular attributes, and limits from 0 to 13. The edits replaced, undid, added and moved. In 4.4 million requests, 600,000 of which failed, an Editor, its `peek`, a used Evaluator and a new one always agreed, chains included.
- **Nine shapes of failure among 20,000 and 200,000 siblings,** before and after an edit. They included a circular hub whose members carry on past failures, a cycle at every child that doesn't settle, and one such cycle through them all. The time grew about in proportion.
- **Large values,** values that are equal but can be told apart, and the gaps that README.md and NOTES.md name below.

### Bugs
In all three, the value is right in the end. The request should take about as long as the first one did, since NOTES.md says that its time "goes by what depends on the edit". That's at most a few slots for each node, but the time grows with the square of their number.

**1. With a table of names that the nodes pass along in a `Frozen`, as README.md advises, one edit takes minutes.**

Input: an Editor whose root has n children. Child i defines the name "c{i}" as 1. A value is `table(Frozen<Map<Text, Int>>)` or `number(Int)`.
- The root's `names` is a table of its children's names and numbers, in order. A child's `names` is its parent's, unchanged.
- A child's `value` looks its own name up in its own `names`. The root's `total` adds up `at.children(:value)`.

Request `total`, replace the last child so that it defines its name as 2, and request `total` again.

| n | First request | A new Evaluator, after the edit | The Editor, after the edit |
|-|-|-|-|
| 10,000 | 0.02 s | 0.004 s | 1.1 s |
| 40,000 | 0.1 s | 0.02 s | 28 s |
| 100,000 | 0.3 s | 0.07 s | 225 s |

I stopped n = 200,000 after 9 minutes. With n = 20,000, editing the last child takes 5 s, and editing the first takes 0.03 s.

**2. With nested scopes in a deep tree, an edit at the top takes minutes.** This also breaks rule 7, "No tree is too deep, to evaluate or to edit".

Input: an Editor on a chain of n nodes, whose items are 0 to n - 1 from the root down. A value is `type Scope = empty | binding(Int, Frozen<Scope>)`. A node's `scope` is `:binding(at.item(), Frozen.of(outer))`, where `outer` is its parent's `scope`, or `:empty` at the root. Request the leaf's `scope`, replace the root's item with 7, and request it again.

| n | First request | A new Evaluator, after the edit | The Editor, after the edit |
|-|-|-|-|
| 10,000 | 0.01 s | 0.005 s | 1 s |
| 100,000 | 0.2 s | 0.06 s | 116 s |

I stopped n = 1,000,000 after 400 s.

**3. Mending a long cycle and then undoing that makes a list of problems take 44 s.** The ticket gives a cycle of this size "well under 10 seconds".

Input: an Editor with README.md's rule that lists its children's problems, on the ring of the ticket's case 7. The root has 200,000 children, each child's item is the next child, and the last one's is the first.
1. Request the root's `errors`. It lists 200,000 problems, in 0.3 s.
2. Replace node 1's item with none, and request node 1's `value`, which is 1.
3. Replace node 1's item with node 2 again, and request the root's `errors`.

The last request takes 44 s, where a new Evaluator takes 0.1 s. With 20,000 children it takes 0.4 s, and with 40,000 it takes 1.7 s.

### For the owner to decide
These are all allowed as things stand, but could hurt a user.
- **Reordering a Map or a Set leaves stale answers, with no warning.** The ticket on edits lets equal values count as the same, and `==` ignores their order. Say that the root's `fields` is a Map from each child's name to its size, and a child's `offset` adds up the sizes before its own name there. With a (4) and b (8), the offsets are 0 and 4. Move b before a. A new Evaluator gives 8 for a and 0 for b, but the Editor gives 0 for both. Should rule 9, "never see a stale value", cover this, or should README.md warn of it?
- **A rule can't carry on past a cycle that it's on,** which is the open question in NOTES.md. If two constants name each other, and each asks for the other's outcome so as to give -1 for a problem, both still fail. A third that asks for one of them gets its -1.
- **An Editor never frees a node.** Adding a leaf, attaching it, requesting the root's total and detaching it, a million times over, takes 478 MB, though the root never has more than one child. A text editor that parses new nodes at each keystroke would have to make a new Editor now and then.
- **Asking for children one by one takes time in n²,** as README.md warns. A plain loop over 40,000 children takes 13 s.
- **A start value can fail a cycle that has a solution,** as README.md warns. Take a circular `value` that starts at 0, asks for a failing slot while it's 0, and is otherwise 1. It fails, though 1 is a solution.

## 2027-01-07, at 26e071a
I found two more bugs: many ordinary programs can't be released, and an Editor's memory can grow by gigabytes. I found no wrong answer that the rules forbid, and no panic. The code is the same as in the review above, and I didn't repeat its cases.

### What I tried
All of it was through programs outside the project that had added the package with `stet add`.
- **`stet release` of a user's program,** for README.md's examples, the demo and some twenty types of attribute.
- **A user's own types,** such as optional, nested optional, ranged and boxed values, and recursive attributes. All gave the right answers, through edits too.
- **242,000 lines of totals,** 20 to 40,000 long, against sweeps by hand. The terms rose or fell with the end, and the totals read near, far and random earlier ones. All settled alike within a limit of 20, but for 35 short ones where the term also chose which totals to read. That can make a total both rise and fall with the end, which README.md warns of. Another 2,748 lines with page breaks all matched.
- **Dataflow cycles of 20,000 slots,** in nine shapes such as grids, nested loops and random graphs, with and without a slot that reads them all. Each settled, and none took much over a second.
- **Cycles of 50 to 500 slots with edits,** whose rules weren't monotone. In 54,000 requests, 16,500 of which failed, an Editor, a used Evaluator and a new one always agreed, chains included.
- **Reading or changing the tree without an Editor noting it.** Each way that I tried was refused by the compiler. A copy of an Editor can be edited without affecting the original.
- **Five programs that never edit,** built with the package as it was before edits and before outcomes. Today's takes at most 1.5 times as long as the first and 1.15 times as long as the second, in about the same memory.

### Bugs
**1. With many ordinary types of attribute, a program that imports the package can't be released.**

Input: run `stet new app tool`, add the package as README.md says, and make this the only file in src/, as main.stet. Then run `stet release`.
```stet
import me/attributes { Context, Evaluator, Tree }

type Attribute = type_of(Text) | value_of(Text) | size

fn rule(edit _at: Context<Text, Attribute, Int>, _attribute: Attribute) -> Int { 1 }

fn main() {
  var tree = Tree<Text>.new()
  root = tree.add("")
  var facts = Evaluator.new(tree, rule)
  Console.print("{facts.get(root, :size)}")
}
```
It should be released. SPEC.md asks for a package that other programs import, README.md says that an attribute may hold such arguments, and the program has no claim of its own. `stet run` prints 1. But the release isn't built:

    deps/me.attributes/agenda.stet:545: not proved: no proof was found. The search reached its limit …
      It couldn't prove `order.has(member)` (line 546).
      This is for `Agenda.plan_sweep<Attribute, Int>`.
    release: FAILED: the claim at deps/me.attributes/agenda.stet:545 isn't proved.

`stet prove --thorough` fails there too, and so does the release with an Editor. Without the case `value_of(Text)`, it's released. I also tried `type Attribute = width(X) | height`:

| X | `stet release` |
|-|-|
| `Int`, `Text`, `Node` or `List<Text>` | Passes |
| `Text, Int` | Fails at that claim |
| `Name`, where `data Name { module: Text, name: Text }` | Fails at that claim |
| `Scope`, where `type Scope = global \| named(Text)` | Fails at that claim |
| `Int?`, `Text?` or `Node?` | Fails at that claim |

README.md's examples and the demo are released, so a user only meets this once their own attributes have grown.

**2. With a table of names that the nodes pass along in a `Frozen`, as README.md advises, changing items back and forth takes gigabytes.**

Input: the Editor and the rule of bug 1 in the review above, with 10,000 children. Request each child's `value`. Then take the first k children in turn, and for each:
1. Replace it so that it defines its name as 2, and request its `value`.
2. Replace it so that it defines its name as 1 again, and request its `value`.

Memory should stay at about what it was before the edits. The tree ends as it began, no new slot is needed, and NOTES.md says "Changing items back and forth doesn't make memory grow". The values are right, but it grows by a megabyte for each child that's been edited:

| k | Peak memory |
|-|-|
| 0 | 13 MB |
| 100 | 115 MB |
| 1,000 | 1,077 MB |
| 4,000 | 4,287 MB |

Doing the same 4,000 times to a single child stays at 13 MB. With 2,000 children, going through them all takes 294 MB. No request here is slow, so this isn't that review's bug.

### For the owner to decide
README.md allows both of these, but they could hurt a user.
- **Deleting many siblings from first to last takes time in n².** Detaching 200,000 children in that order takes 122 s, even if nothing has been requested. From last to first it takes 0.02 s. An editor's "select all, delete" would meet this. Should README.md give the order, or should there be a call for several nodes?
- **A rule that finds a name by reading its siblings' items takes memory in n² in an Editor.** Case 4 of the ticket on edits has such a rule. With 10,000 children that each search up to themselves, requesting them all takes 3.9 GB and 3.9 s, where an Evaluator takes 13 MB and 0.04 s. The obvious other way, a table of names, meets bug 2 here and bug 1 in the review above.
