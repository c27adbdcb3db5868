// Stacks the sets. Lengths are in twentieths of an inch, so a screen is 16 by 12 times its diagonal
// in inches. x runs right from the tower's middle, and y runs down from its top.
import ./television { Television, Tier }

pub data Block { left: Int, top: Int, width: Int, height: Int }

pub fn Block.right(self) -> Int { @left + @width }
pub fn Block.bottom(self) -> Int { @top + @height }

pub data Placed { set: Television, block: Block }

pub data Tower {
  sets: List<Placed> = [],   // In the plan's order.
  boards: List<Block> = [],  // Each tier stands on one.
  crates: List<Block> = [],  // These lift short sets, so that the board above them lies level.
  width: Int = 0,
  height: Int = 0,
}

const gap = 6
const board_thickness = 12

fn cabinet_width(set: Television) -> Int {
  set.diagonal * if set.cabinet.has_dials { 23 } else { 19 }
}

fn cabinet_height(set: Television) -> Int { set.diagonal * 16 }

pub fn stack(tiers: [Tier]) -> Tower {
  claim holds(result.sets, tiers.flat_map(tier => tier))
  claim none_overlap(result.sets)

  var tower = Tower {}
  for level, tier in tiers { tower.add_tier(tier, is_top: level == 0) }

  tower
}

spec fn holds(placed: [Placed], sets: [Television]) -> Bool {
  placed.size == sets.size and every at in 0..sets.size { identical(placed[at].set, sets[at]) }
}

spec fn all_above(sets: [Placed], y: Int) -> Bool {
  every placed in sets { placed.block.top + placed.block.height <= y }
}

// Each set is wholly above, or wholly to the left of, every later one.
spec fn none_overlap(sets: [Placed]) -> Bool {
  every later in 0..sets.size {
    every earlier in 0..later {
      (a, b) = (sets[earlier].block, sets[later].block)
      a.top + a.height <= b.top or a.left + a.width <= b.left
    }
  }
}

// Adds a tier below all the others.
fn Tower.add_tier(edit self, tier: Tier, is_top: Bool) {
  proved require none_overlap(@sets) and all_above(@sets, @height)

  claim none_overlap(@sets) and all_above(@sets, @height)
  claim @sets.size == old @sets.size + tier.size
  claim identical(@sets[..old @sets.size], old @sets[..]) and holds(@sets[old @sets.size..], tier)

  width = tier.sum(set => cabinet_width(set) + gap) + gap
  height = tier.map(cabinet_height).max() else panic("a tier has a set")
  board = Block { left: -width / 2, top: @height + height, width, height: board_thickness }
  var left = board.left + gap
  spec above = @sets
  for set in tier {
    invariant every placed in @sets[above.size..] { placed.block.left + placed.block.width <= left }

    spare = height - cabinet_height(set)
    top = if is_top { @height + spare } else { @height }
    block = Block { left, top, width: cabinet_width(set), height: cabinet_height(set) }
    @sets.push(Placed { set, block })
    if block.bottom() < board.top {
      @crates.push(Block { ..block, top: block.bottom(), height: spare })
    }

    left = block.right() + gap
  }

  @boards.push(board)
  @width = max(@width, width)
  @height = board.bottom()
}
