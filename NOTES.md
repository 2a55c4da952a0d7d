# Notes

## Rules that must always hold
1. I get the same answer, or the same failure, whatever was requested before. After any edits, it's what a new Evaluator would give me, so I never see a stale value. That covers all that a rule reads of the tree, even that a sibling or a parent isn't there. Values that are equal count as the same, though a map or a set may be in another order.
2. An answer is what my rule gives from the answers that it asks for. A problem that my rule is handed is the one that a request for that slot fails with.
3. An ordinary attribute is completed at most once at each node between two edits.
4. Nothing is computed unless my request needs it on the tree as it is now. An edit runs no rule.
5. An undeclared cycle is reported with exactly the nodes and attributes on it, in order.
6. A circular attribute settles or fails at its limit. I never see a value that was still changing.
7. No tree is too deep, to evaluate or to edit.
8. A line of totals that a few sweeps settle doesn't fail for being long. Each may combine a few of those before it with a term that only rises with the line's end, or only falls.
9. An edit doesn't cost me the answers that don't depend on it, and the time for it and the next request goes by what does. Changing items back and forth doesn't make memory grow. All of that holds with a large value too, if it's passed along as README.md advises.
10. The package's claims don't stop me from releasing a program whose attributes README.md allows.

## Other rules
These are the ones that neither SPEC.md nor README.md gives.

### Trees and cycles
- A tree may have several roots, and they aren't siblings.
- There's no limit on the number of slots, so a rule that asks for ever new attributes runs out of memory.
- A circular attribute that isn't on a cycle is computed once, and its start and limit aren't used.
- A slot that reads a whole cycle isn't run again after each change in it.
- An unsettled cycle's chain starts at the slot that went over its limit, and is a shortest cycle through it. That counts every request that was made in computing that slot, even by a rule that's still waiting, but not those of rules that hadn't been run yet, or of slots that had already failed with another problem.
- If a slot depends on several failed cycles, it reports the first that its rule asks for a value from.
- When a cycle of circular attributes doesn't settle, or one of its slots asks for a failed slot's value, they all fail, even those that only asked for outcomes.

### Edits
- A slot that failed is run again after an edit to anything that it read or asked for, even if that comes out equal. One that joins or leaves a cycle may be run again too.
- A link, a value or a problem that changes and then changes back counts as changed, so a slot that read it may be run once more.
- A settled cycle's inputs include what was read on values that hadn't settled. A marked attribute on a cycle counts as changed if that cycle was run again.
- The only answers that are forgotten are those in doubt that are marked as large, or were computed from a chain of more than 100 slots. Forgetting spreads through them, since one that's forgotten counts as changed for those that read it.
- An Editor keeps a problem that a rule was handed until its chain's first slot turns out otherwise.
