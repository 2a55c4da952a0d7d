# Notes

## Open questions
- **May forgetting spread through the answers that come from a long cycle?** The ticket lets an answer be forgotten once something that it read has come out different. I took an answer that's been forgotten to count as that too, but only for those computed from a chain of more than 100 slots. Any of them may hold the old chain, and would be slow to compare and keep its memory. It costs a run of a rule whose input would have come out equal.
- **Which gives way when a long cycle is reordered, the time or "equal is no change"?** Telling two such chains apart takes as long as they are, so thousands of values that hold them can't all be compared. I kept the time, as the rule on 100 values below says. A fingerprint in `Chain` would keep both, but programs that build or index a `Chain` would no longer compile.

## Rules that must always hold
1. I get the same answer, or the same failure, whatever was requested before.
2. An answer is what my rule gives from the answers that it asks for.
3. An ordinary attribute is completed at most once at each node between two edits.
4. Nothing is computed unless my request needs it on the tree as it is now. An edit runs no rule.
5. An undeclared cycle is reported with exactly the nodes and attributes on it, in order.
6. A circular attribute settles or fails at its limit. I never see a value that was still changing.
7. No tree is too deep, to evaluate or to edit.
8. A line of totals that a few sweeps settle doesn't fail for being long. Each may combine a few of those before it with a term that only rises with the line's end, or only falls.
9. After any edits and requests, I get what a new evaluator would give me, and never see a stale value. That covers all that a rule reads of the tree, even that a sibling or a parent isn't there. Values that are equal count as the same, though a map or a set may be in another order, so it's my job to keep an order that matters in a list.
10. An edit doesn't cost me the answers that don't depend on it.
11. A problem that my rule is handed is the one that a request for that slot fails with.
12. A program that never asks for an outcome gets the answers that it did before there were any, about as fast.
13. The package's claims don't stop me from releasing a program whose attributes README.md allows.
14. The time for an edit and the next request goes by what depends on the edit, even with a large value passed along as README.md advises.
15. With such a value too, changing items back and forth doesn't make memory grow.

## Other rules
- A line whose term both rises and falls with its end may fail, though sweeps by hand would settle it.
- Going over the limit is a failure, and gives no value.
- The limit counts the changes at one slot, and not rounds.
- An ordinary attribute on a cycle of circular ones is an undeclared cycle.
- A slot that only an unsettled value asked for is needed, and its failure is passed on, unless it was asked for its outcome.
- A slot that reads a whole cycle isn't run again after each change in it.
- An undeclared cycle's chain leaves out the slots that only lead to it. It starts at its lowest node, and there at the attribute that's declared first.
- An unsettled cycle's chain starts at the slot that went over its limit, and is a shortest cycle through it. That counts every request that was made in computing that slot, even by a rule that's still waiting, but not those of rules that hadn't been run yet, or of slots that had already failed with another problem.
- If a slot depends on several failed cycles, it reports the first that its rule asks for a value from.
- A rule that asks for outcomes gets each slot's value or problem, in the order asked, and carries on. A failure doesn't keep the later slots from being computed, unless the rule's own slot fails with it.
- A rule can't carry on past a cycle that it's on itself. That goes for a circular attribute too, when its cycle doesn't settle or another member asks for a failed slot's value.
- What such a rule gives is a value like any other. The slot that failed stays failed, with the same problem.
- Asking for an outcome is a link in a cycle, as asking for a value is. On a circular attribute's own cycle, the outcome is the value so far.
- A circular attribute that isn't on a cycle is computed once, and its start and limit aren't used.
- A value has settled when it's `==` to the last one, so a NaN never does.
- If a rule catches `Waiting`, its result and its further requests are ignored, and it's run again.
- A tree may have several roots, and they aren't siblings.
- There's no limit on the number of slots, so a rule that asks for ever new attributes runs out of memory.
- Only an Editor can be edited, and not an Evaluator.
- A slot that had a value, and is on no cycle before or after, is run again only if something that it read has changed. A value or a problem that comes out equal is no change, and a replaced item always is one. So is the value of an attribute that's marked as large, if its rule or its cycle was run again.
- A settled cycle is run again only if an input has changed or joined it, and then from its start values, with its whole limit. Its inputs include what was read on values that hadn't settled.
- Attaching and detaching may also go through the siblings and ancestors.
- A program that never edits takes at most twice the time and memory that it did before there were edits.
- A link, a value or a problem that changes and then changes back counts as changed, so a slot that read it may be run once more.
- An answer in doubt that's marked as large, or was computed from a chain of more than 100 slots, is forgotten once something that it read has come out different or been forgotten, in a request that didn't need it. It then counts as changed. No other answer is forgotten.
- In a request that replaces such a chain by one of the same length and first slot, once 100 values of one attribute that were computed from a long chain have come out different, the rest count as changed.
- A slot that failed is run again after an edit to anything that it read or asked for, even if that comes out equal.
- An Editor never drops a slot that was once needed, so ever new nodes or attributes do make memory grow. It keeps a problem that a rule was handed until its chain's first slot turns out otherwise.
