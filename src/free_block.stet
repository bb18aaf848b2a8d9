// Keeps a wedge or a slab together with its balance where it's weakest. Every command takes an
// unbolted block's safety factor from here.
import ./balance { Block }
import ./site { Target }
import ./water { Case }

// `block` has all of its water. `weakest` is without bolts, at the share of that water that leaves
// the least safety factor.
pub type FreeBlock { pub readonly block: Block, pub readonly weakest: Case }
  claim identical(@weakest, water.weakest(@block))

pub fn FreeBlock.new(block: Block) -> FreeBlock {
  claim identical(result.block, block)

  FreeBlock { block, weakest: water.weakest(block) }
}

// Returns whether the block meets the target without bolts.
pub fn FreeBlock.is_ok(self, target: Target) -> Bool {
  claim result == water.weakest(@block).balance.meets(target)

  @weakest.balance.meets(target)
}
