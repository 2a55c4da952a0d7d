# Notes

## Open questions
- **What does a circular attribute give when it reaches its limit?** The spec says that it repeats until it settles "or reaches a limit". Here the request fails, since the last value isn't a solution and a caller could mistake it for one.
- **What does the limit count?** Here it's how often the value at one node may change. A count of rounds would depend on how far a change has to travel, so a limit that suits a small tree would fail on a deep one. But the count of changes can grow with the tree too, where each node's total combines several earlier ones: a line of 600 that a few sweeps settle can need a limit of over 100. The alternative is to let the user give the order of a sweep, and to count sweeps.
- **May an ordinary attribute lie on a cycle with circular ones?** Here it may not, since it would have to be completed more than once. That's reported as an undeclared cycle.
- **Is a slot needed if only an unsettled value asked for it?** Here it is. It's computed, and can close a cycle or pass on a failure, even if the settled values wouldn't have asked for it. So a cycle that has a solution can fail. The alternative is to carry on past the failure, but the rule that asked then has no value to give.

## Rules that must always hold
1. I get the same answer, or the same failure, whatever was requested before.
2. An answer is what my rule gives from the answers that it asks for.
3. An ordinary attribute is completed at most once at each node.
4. Nothing is computed unless my request needs it.
5. An undeclared cycle is reported with exactly the nodes and attributes on it, in order.
6. A circular attribute settles or fails at its limit. I never see a value that was still changing.
7. No tree is too deep.

## Other rules
- An undeclared cycle's chain leaves out the slots that only lead to it. It starts at its lowest node, and there at the attribute that's declared first.
- An unsettled cycle's chain starts at the slot that went over its limit, and is a shortest cycle through it. That counts every request that was made in computing that slot, even by a rule that's still waiting, but not those of rules that hadn't been run yet.
- If a slot depends on several failed cycles, it reports the one that its rule asks for first.
- A circular attribute that isn't on a cycle is computed once, and its start and limit aren't used.
- A value has settled when it's `==` to the last one, so a NaN never does.
- If a rule catches `Waiting`, its result and its further requests are ignored, and it's run again.
- A tree may have several roots, and they aren't siblings.
- There's no limit on the number of slots, so a rule that asks for ever new attributes runs out of memory.
