// A piece is what one tag stands for: a run of sectors that's dispatched and completed as one.
//
// It remembers which request each of its sectors came from, so that when merged requests are split
// again, each only depends on the pieces that hold some of it.
import ./units { Culprit, Sectors }

// Identifies a request. Unlike a tag, it's never reused.
pub type RequestId = Size

pub data Part { request: RequestId, activity: Culprit, sectors: Sectors }

// parts in sector order
pub data Piece { queue: u8, parts: List<Part>, is_on_device: Bool = false }

// Which end of a piece another one joins.
pub type Side = front | back

pub spec fn sectors_of(parts: [Part], request: Int) -> Int {
  parts.sum(part => if part.request == request { part.sectors } else { 0 })
}

pub spec fn sectors_for(parts: [Part], activity: Int) -> Int {
  parts.sum(part => if part.activity == activity { part.sectors } else { 0 })
}

// Whether each part is a whole run of one request's sectors, so that no fewer parts would do.
pub spec fn is_compact(parts: [Part]) -> Bool {
  every at in 1..parts.size {
    parts[at - 1].request != parts[at].request or parts[at - 1].activity != parts[at].activity
  }
}

// Whether the first `kept` sectors end just where a part does.
pub spec fn is_boundary(parts: [Part], kept: Int) -> Bool {
  any count in 0..=parts.size { parts[..count].sum(part => part.sectors) == kept }
}

pub fn Piece.sectors(self) -> Int { @parts.sum(part => part.sectors) }

pub fn Piece.merge(edit self, other: Piece, side: Side) {
  claim @is_on_device == old @is_on_device and @queue == old @queue
  claim @parts == if side is :front { other.parts + old @parts } else { old @parts + other.parts }

  // No request gains or loses a sector.
  claim every id: Int {
    sectors_of(@parts, id) == sectors_of(old @parts, id) + sectors_of(other.parts, id)
  }

  match side {
    :front => @parts = other.parts + @parts
    :back => @parts.extend(other.parts)
  }
}

// Whether two pieces are a whole one's first `kept` sectors and its others, in the same order.
pub spec fn is_split(whole: Piece, kept: Int, first: Piece, rest: Piece) -> Bool {
  first.queue == whole.queue
    and rest.queue == whole.queue
    and first.parts.sum(part => part.sectors) == kept
    and (first.parts + rest.parts == whole.parts
      or cuts_a_part(whole.parts, first.parts, rest.parts))
}

spec fn cuts_a_part(whole: [Part], first: [Part], rest: [Part]) -> Bool {
  at = first.size - 1
  0 <= at < whole.size
    and rest.size == whole.size - at
    and first[..at] == whole[..at]
    and rest[1..] == whole[at + 1..]
    and first[at] == Part { ..whole[at], sectors: first[at].sectors }
    and rest[0] == Part { ..whole[at], sectors: rest[0].sectors }
    and first[at].sectors + rest[0].sectors == whole[at].sectors
}

// Keeps the first `kept` sectors, and returns the rest.
pub fn Piece.split(edit self, kept: Sectors) -> Piece {
  require kept < @sectors()
  claim @parts.sum(part => part.sectors) == kept
  claim @is_on_device == old @is_on_device and not result.is_on_device
  claim is_split(old self, kept, self, result)

  // No request gains or loses a sector.
  claim every id: Int {
    sectors_of(@parts, id) + sectors_of(result.parts, id) == sectors_of(old @parts, id)
  }

  var whole_parts = 0, left_to_keep: Int = kept
  while @parts[whole_parts].sectors <= left_to_keep {
    invariant left_to_keep >= 0 and whole_parts <= @parts.size
    invariant @parts[..whole_parts].sum(part => part.sectors) + left_to_keep == kept

    left_to_keep -= @parts[whole_parts].sectors
    whole_parts += 1
  }

  var rest = @parts.split_off(whole_parts)
  if left_to_keep > 0 {
    @parts.push(Part { ..rest[0], sectors: left_to_keep })
    rest[0].sectors -= left_to_keep
  }

  // Otherwise each small piece that's split off a large one would keep the large one's memory.
  @parts.shrink_to_fit()
  Piece { queue: @queue, parts: rest }
}
