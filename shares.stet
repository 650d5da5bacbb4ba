// Hands out consecutive ranges of route numbers, and finds whose range a number is in. A node
// shares its routes among its edges in this way, and a graph shares its routes among their starts.

// The `size` numbers from `first` on. A share may be empty.
pub data Share { owner: Int, first: Int, size: Int }

// The numbers below `reserved` are nobody's, and the shares fill the rest of `0..total`.
pub type Shares {
  pub readonly reserved: Int,
  pub readonly items: List<Share>,
  pub readonly total: Int,
}
  claim 0 <= @reserved <= @total
  claim every share in @items {
    @reserved <= share.first <= share.first + share.size <= @total
  }
  // No two shares overlap, and there's no gap.
  claim every j in 0..@items.size {
    every i in 0..j { @items[i].first + @items[i].size <= @items[j].first }
  }
  claim every i in 0..@items.size { @items[i].first == end_of(@reserved, @items, i) }
  claim @total == end_of(@reserved, @items, @items.size)

// Where the first `count` shares end.
spec fn end_of(reserved: Int, items: [Share], count: Int) -> Int {
  if items.get(count - 1) is some(last) { last.first + last.size } else { reserved }
}

pub spec fn Share.has(self, number: Int) -> Bool { @first <= number < @first + @size }

pub fn Shares.new(reserved: Int) -> Shares {
  require reserved >= 0

  Shares { reserved, items: [], total: reserved }
}

// Gives `owner` the next `size` numbers, and returns the first. Returns none, and changes nothing,
// if the total wouldn't fit in an Int.
pub fn Shares.add(edit self, owner: Int, size: Int) -> Int? {
  require size >= 0
  claim (result is none) == (old @total + size > Int.max_value())
  claim if result is some(first) {
    first == old @total and @items == old @items + [Share { owner, first, size }]
  }

  claim @reserved == old @reserved

  first = @total
  @total = try first.checked_add(size)
  @items.push(Share { owner, first, size })
  first
}

// The share that has this number.
pub fn Shares.find(self, number: Int) -> Share {
  require @reserved <= number < @total
  claim @items.has(result) and result.has(number)
  claim never panics

  // An empty share starts where the next one does, so the last of those that tie is the one.
  @items[@items.partition_point(share => share.first <= number) - 1]
}
