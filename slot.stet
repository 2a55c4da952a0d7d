// Names what's computed, and says why it sometimes can't be.
import ./tree { Node }

// One attribute of one node.
pub data Slot<Attribute: Key + Owned> { node: Node, attribute: Attribute }

// Each slot asked for the next, and the last one asked for the first. None is listed twice. It's
// Frozen because every slot that depends on a cycle shares its chain.
pub type Chain<Attribute: Key + Owned> = Frozen<List<Slot<Attribute>>>

// Why a slot has no value.
pub type Problem<Attribute: Key + Owned> = cycle(Chain<Attribute>)
