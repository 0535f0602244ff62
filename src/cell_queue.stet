// The cells whose losses haven't been passed on yet.
//
// The one with the fewest choices goes first, since it has the most to tell its neighbors. Taken in
// turn, each cell of a jigsaw would lose its choices a row at a time, and pass on all the rest each
// time. The order makes no difference to the choices that are left in the end.

// A cell gets an entry each time that it loses choices. One whose cell isn't queued is stale.
type Entry { choice_count: Size, cell: Size }

// Every cell starts in the queue, but with no entry. Those from `backlog` on are yet to be looked
// at.
pub type CellQueue { pub readonly is_queued: List<Bool>, entries: Heap<Entry>, backlog: Size }
  claim @backlog <= @is_queued.size
  claim every entry in @entries.items() { entry.cell < @is_queued.size }
  claim every cell in 0..@backlog {
    not @is_queued[cell] or any entry in @entries.items() { entry.cell == cell }
  }

pub spec fn CellQueue.has(self, cell: Size) -> Bool { @is_queued.get(cell) == true }

pub spec fn CellQueue.count(self) -> Int { @is_queued.count(flag => flag) }

pub fn CellQueue.new(cell_count: Size) -> CellQueue {
  claim result.is_queued == List.filled(cell_count, true)

  CellQueue { is_queued: List.filled(cell_count, true), entries: Heap(), backlog: 0 }
}

internal fn CellQueue.push(edit self, cell: Size, choice_count: Size) {
  proved require cell < @is_queued.size
  claim never panics
  claim @is_queued == (old @is_queued).with_item_at(cell, true)

  @is_queued[cell] = true
  @entries.push(Entry { choice_count, cell }, goes_first)
}

// Returns the cell that's next, and leaves it in the queue.
pub fn CellQueue.first(edit self) -> Size? {
  claim never panics
  claim terminates
  claim @is_queued == old @is_queued
  claim if result is some(cell) { @has(cell) }
  claim if result is none {
    every flag in @is_queued { not flag }
  }

  while @entries.peek() is some(entry) {
    decreases @entries.size

    if @is_queued[entry.cell] { return entry.cell }
    @entries.pop(goes_first)
  }

  while @backlog < @is_queued.size {
    if @is_queued[@backlog] { return @backlog }
    @backlog += 1
  }

  none
}

internal fn CellQueue.remove(edit self, cell: Size) {
  proved require cell < @is_queued.size
  claim @is_queued == (old @is_queued).with_item_at(cell, false)

  @is_queued[cell] = false
}

pub fn CellQueue.clear(edit self) {
  claim never panics
  claim @is_queued.size == old @is_queued.size and every flag in @is_queued { not flag }

  for entry in @entries.unordered() { @is_queued[entry.cell] = false }
  @is_queued[@backlog..].fill(false)
  @entries.clear()
  @backlog = @is_queued.size
}

fn goes_first(a: Entry, b: Entry) -> Bool { (a.choice_count, a.cell) < (b.choice_count, b.cell) }
