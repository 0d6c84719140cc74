// A piece is what one tag stands for: a run of sectors that's dispatched and completed as one.
//
// It remembers which request each of its sectors came from, so that when merged requests are split
// again, each only depends on the pieces that hold some of it.
import ./units { Culprit, Sectors }

// Identifies a request. Unlike a tag, it's never reused.
pub type RequestId = Size

pub data Part { request: RequestId, activity: Culprit, sectors: Sectors }

// parts in sector order
pub data Piece { queue: u8, parts: List<Part>, is_on_device: Bool = false }

// Which end of a piece another one joins.
pub type Side = front | back

pub spec fn sectors_of(parts: [Part], request: Int) -> Int {
  parts.sum(part => if part.request == request { part.sectors } else { 0 })
}

pub spec fn sectors_for(parts: [Part], activity: Int) -> Int {
  parts.sum(part => if part.activity == activity { part.sectors } else { 0 })
}

pub fn Piece.sectors(self) -> Int { @parts.sum(part => part.sectors) }

pub fn Piece.merge(edit self, other: Piece, side: Side) {
  claim @is_on_device == old @is_on_device and @queue == old @queue
  claim @parts == if side is :front { other.parts + old @parts } else { old @parts + other.parts }

  // No request gains or loses a sector.
  claim every id: Int {
    sectors_of(@parts, id) == sectors_of(old @parts, id) + sectors_of(other.parts, id)
  }

  match side {
    :front => @parts = other.parts + @parts
    :back => @parts.extend(other.parts)
  }
}

// Keeps the first `kept` sectors, and returns the rest.
pub fn Piece.split(edit self, kept: Sectors) -> Piece {
  require kept < @sectors()
  claim @parts.sum(part => part.sectors) == kept
  claim @is_on_device == old @is_on_device and not result.is_on_device
  claim @queue == old @queue and result.queue == @queue
  claim 0 <= @parts.size + result.parts.size - old @parts.size <= 1

  // No request gains or loses a sector.
  claim every id: Int {
    sectors_of(@parts, id) + sectors_of(result.parts, id) == sectors_of(old @parts, id)
  }

  var whole_parts = 0, left_to_keep: Int = kept
  while @parts[whole_parts].sectors <= left_to_keep {
    invariant left_to_keep >= 0 and whole_parts <= @parts.size
    invariant @parts[..whole_parts].sum(part => part.sectors) + left_to_keep == kept

    left_to_keep -= @parts[whole_parts].sectors
    whole_parts += 1
  }

  var rest = @parts.split_off(whole_parts)
  if left_to_keep > 0 {
    @parts.push(Part { ..rest[0], sectors: left_to_keep })
    rest[0].sectors -= left_to_keep
  }

  // Otherwise each small piece that's split off a large one would keep the large one's memory.
  @parts.shrink_to_fit()
  Piece { queue: @queue, parts: rest }
}
