// The least and the most of any stretch of a long list, without going through the stretch.

pub data Bounds { least: F64, most: F64 }

// Joining this to any bounds leaves them as they are.
pub const empty = Bounds { least: F64.infinity(), most: -F64.infinity() }

pub fn only(number: F64) -> Bounds { Bounds { least: number, most: number } }

pub fn Bounds.join(self, other: Bounds) -> Bounds {
  Bounds { least: min(@least, other.least), most: max(@most, other.most) }
}

// Each item ends a block, which joins the items from `start` up to that one.
data Block { start: Size, bounds: Bounds }

pub type Extremes { pub readonly items: List<Bounds>, blocks: List<Block> }
  claim @blocks.size == @items.size
  claim every at, block in @blocks { joins(block.bounds, @items, block.start, at + 1) }

// Whether `bounds` are the narrowest that take in the items from `start` to just before `end`.
pub spec fn joins(bounds: Bounds, items: [Bounds], start: Int, end: Int) -> Bool {
  0 <= start < end <= items.size
    and (every at in start..end {
      bounds.least <= items[at].least and items[at].most <= bounds.most
    })
    and (any at in start..end { identical(bounds.least, items[at].least) })
    and (any at in start..end { identical(bounds.most, items[at].most) })
}

// An item's block takes in the two before it if they're the same size. So the sizes are 1, 3, 7 and
// so on, and a stretch of n items is covered in about 2 log n steps.
pub fn of(items: [Bounds]) -> Extremes {
  proved require every item in items { not item.least.is_nan() and not item.most.is_nan() }
  claim identical(result.items, items)

  var blocks = List<Block>()
  for at, item in items {
    var block = Block { start: at, bounds: item }
    if blocks.last() is some(near) and near.start > 0 {
      far = blocks[near.start - 1]
      if near.start - far.start == at - near.start {
        block = Block { start: far.start, bounds: far.bounds.join(near.bounds).join(item) }
      }
    }

    blocks.push(block)
  }

  Extremes { items, blocks }
}

pub fn Extremes.between(self, start: Size, end: Size) -> Bounds {
  require start < end <= @items.size
  claim joins(result, @items, start, end)

  var rest = end - 1, bounds = @items[rest]
  while rest > start {
    // It works back from the end, by a whole block if that fits, and otherwise by one item.
    invariant start <= rest < end and joins(bounds, @items, rest, end)

    block = @blocks[rest - 1]
    next = if block.start >= start {
      block
    } else {
      Block { start: rest - 1, bounds: @items[rest - 1] }
    }

    (rest, bounds) = (next.start, next.bounds.join(bounds))
  }

  bounds
}
