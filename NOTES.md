# Notes

## Open questions
- **Is it all right that only an `Editor` can be edited, and not an `Evaluator`?** Keeping answers through an edit takes memory for every read that a rule makes, and a rule that searches its siblings makes n² of them. So one type couldn't also keep a program that never edits within twice its memory. An Editor that never edits takes about three times an Evaluator's time, and several times its memory.

## Rules that must always hold
1. I get the same answer, or the same failure, whatever was requested before.
2. An answer is what my rule gives from the answers that it asks for.
3. An ordinary attribute is completed at most once at each node between two edits.
4. Nothing is computed unless my request needs it on the tree as it is now. An edit runs no rule.
5. An undeclared cycle is reported with exactly the nodes and attributes on it, in order.
6. A circular attribute settles or fails at its limit. I never see a value that was still changing.
7. No tree is too deep, to evaluate or to edit.
8. A line of totals that a few sweeps settle doesn't fail for being long. Each may combine a few of those before it with a term that only rises with the line's end, or only falls.
9. After any edits and requests, I get what a new evaluator would give me, and never see a stale value. That covers all that a rule reads of the tree, even that a sibling or a parent isn't there.
10. An edit doesn't cost me the answers that don't depend on it.

## Other rules
- A line whose term both rises and falls with its end may fail, though sweeps by hand would settle it.
- Going over the limit is a failure, and gives no value.
- The limit counts the changes at one slot, and not rounds.
- An ordinary attribute on a cycle of circular ones is an undeclared cycle.
- A slot that only an unsettled value asked for is needed, and its failure is passed on.
- A slot that reads a whole cycle isn't run again after each change in it.
- An undeclared cycle's chain leaves out the slots that only lead to it. It starts at its lowest node, and there at the attribute that's declared first.
- An unsettled cycle's chain starts at the slot that went over its limit, and is a shortest cycle through it. That counts every request that was made in computing that slot, even by a rule that's still waiting, but not those of rules that hadn't been run yet.
- If a slot depends on several failed cycles, it reports the one that its rule asks for first.
- A circular attribute that isn't on a cycle is computed once, and its start and limit aren't used.
- A value has settled when it's `==` to the last one, so a NaN never does.
- If a rule catches `Waiting`, its result and its further requests are ignored, and it's run again.
- A tree may have several roots, and they aren't siblings.
- There's no limit on the number of slots, so a rule that asks for ever new attributes runs out of memory.
- A slot that had a value, and is on no cycle before or after, is run again only if something that it read has changed. A value that comes out equal is no change, and a replaced item always is one.
- A settled cycle is run again only if an input has changed or joined it, and then from its start values, with its whole limit. Its inputs include what was read on values that hadn't settled.
- The time for an edit and the next request goes by what depends on the edit. Attaching and detaching may also go through the siblings and ancestors.
- Changing items back and forth doesn't make memory grow.
- A program that never edits takes at most twice the time and memory that it did before there were edits.
- A link or a value that changes and then changes back counts as changed, so a slot that read it may be run once more.
- A slot that failed is run again after an edit to anything that it read or asked for, even if that comes out equal.
- An Editor never drops a slot that was once needed, so ever new nodes or attributes do make memory grow.
