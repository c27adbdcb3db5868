fn rests_on(upper: Block, lower: Block) -> Bool {
  upper.bottom() == lower.top and upper.left < lower.right() and lower.left < upper.right()
}

test "nothing floats, or sticks out of the tower's bounds" (tiers: List<Tier>) {
  tower = stack(tiers)
  blocks = tower.sets.map(placed => placed.block) + tower.boards + tower.crates
  for block in blocks {
    expect block.bottom() == tower.height or blocks.any(lower => rests_on(block, lower))
    expect block.top >= 0 and block.bottom() <= tower.height
    expect block.left >= -tower.width / 2 and block.right() <= tower.width.ceil_div(2)
  }
}

test "a short set gets a crate, except in the top tier" {
  tier: Tier = [Television { name: "Small", diagonal: 10 }, Television { name: "Large" }]
  expect stack([tier, tier]).crates == [Block { left: -348, top: 492, width: 230, height: 160 }]
}
