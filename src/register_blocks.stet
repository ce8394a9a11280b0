// Both tables of registers are laid out in blocks, whose sizes depend on the suite.
import ./modbus { Exception }
import ./suite { Suite }

pub trait RegisterBlock {
  first_address(self) -> Int
  size(self, suite: Suite) -> Size
}

// Returns an address's block, and its position in that block.
pub fn locate<B: RegisterBlock + Plain>(blocks: [B], suite: Suite, address: Size) -> (B, Int)
    fails Exception {
  for block in blocks {
    index = address - block.first_address()
    if 0 <= index < block.size(suite) { return (block, index) }
  }

  fail Exception.illegal_address
}
