// A piece is what one tag stands for: a run of sectors that's dispatched and completed as one.
//
// It remembers which request each of its sectors came from, so that when merged requests are split
// again, each only depends on the pieces that hold some of it.
import ./units { Culprit, Sectors }

// Identifies a request. Unlike a tag, it's never reused.
pub type RequestId = Size

pub data Part { request: RequestId, activity: Culprit, sectors: Sectors }

// parts in sector order
pub data Piece { queue: u8, parts: List<Part>, is_on_device: Bool = false }

// Which end of a piece another one joins.
pub type Side = front | back

pub spec fn sectors_of(parts: [Part], request: Int) -> Int {
  parts.sum(part => if part.request == request { part.sectors } else { 0 })
}

pub spec fn sectors_for(parts: [Part], activity: Int) -> Int {
  parts.sum(part => if part.activity == activity { part.sectors } else { 0 })
}

// Whether each part is a whole run of one request's sectors, so that no fewer parts would do.
pub spec fn is_compact(parts: [Part]) -> Bool {
  every at in 1..parts.size {
    parts[at - 1].request != parts[at].request or parts[at - 1].activity != parts[at].activity
  }
}

// Whether the first `kept` sectors end just where a part does.
pub spec fn is_boundary(parts: [Part], kept: Int) -> Bool {
  any count in 0..=parts.size { parts[..count].sum(part => part.sectors) == kept }
}

pub fn Piece.sectors(self) -> Int { @parts.sum(part => part.sectors) }

pub fn Piece.merge(edit self, other: Piece, side: Side) {
  claim @is_on_device == old @is_on_device and @queue == old @queue
  claim is_merged(old self, other, side, self)
  claim if is_compact(old @parts) and is_compact(other.parts) { is_compact(@parts) }

  // No request gains or loses a sector.
  claim every id: Int {
    sectors_of(@parts, id) == sectors_of(old @parts, id) + sectors_of(other.parts, id)
  }

  match side {
    :front => {
      var parts = copy other.parts
      join(edit parts, @parts)
      @parts = parts
    }
    :back => join(edit @parts, other.parts)
  }
}

// Adds parts at the back. Where two of one request meet, they become one, which undoes a cut.
fn join(edit parts: List<Part>, rest: [Part]) {
  claim is_joined(parts, old parts, rest)
  claim if is_compact(old parts) and is_compact(rest) { is_compact(parts) }
  claim every id: Int {
    sectors_of(parts, id) == sectors_of(old parts, id) + sectors_of(rest, id)
  }

  if parts.last() is some(last) and rest.first() is some(next) and last.continues_as(next) {
    parts[parts.size - 1].sectors += next.sectors
    parts.extend(rest[1..])
  } else {
    parts.extend(rest)
  }
}

fn Part.continues_as(self, next: Part) -> Bool {
  @request == next.request and @activity == next.activity
}

// Whether a piece has a host's sectors with a joiner's at one end, in the same order.
pub spec fn is_merged(host: Piece, joiner: Piece, side: Side, whole: Piece) -> Bool {
  match side {
    :front => is_joined(whole.parts, joiner.parts, host.parts)
    :back => is_joined(whole.parts, host.parts, joiner.parts)
  }
}

// Whether two pieces are a whole one's first `kept` sectors and its others, in the same order.
pub spec fn is_split(whole: Piece, kept: Int, first: Piece, rest: Piece) -> Bool {
  first.queue == whole.queue
    and rest.queue == whole.queue
    and first.parts.sum(part => part.sectors) == kept
    and is_joined(whole.parts, first.parts, rest.parts)
}

spec fn is_joined(whole: [Part], first: [Part], rest: [Part]) -> Bool {
  whole == first + rest or cuts_a_part(whole, first, rest)
}

spec fn cuts_a_part(whole: [Part], first: [Part], rest: [Part]) -> Bool {
  at = first.size - 1
  0 <= at < whole.size
    and rest.size == whole.size - at
    and first[..at] == whole[..at]
    and rest[1..] == whole[at + 1..]
    and first[at] == Part { ..whole[at], sectors: first[at].sectors }
    and rest[0] == Part { ..whole[at], sectors: rest[0].sectors }
    and first[at].sectors + rest[0].sectors == whole[at].sectors
}

// Keeps the first `kept` sectors, and returns the rest.
pub fn Piece.split(edit self, kept: Sectors) -> Piece {
  proved require kept < @sectors()
  claim @parts.sum(part => part.sectors) == kept
  claim @is_on_device == old @is_on_device and not result.is_on_device
  claim is_split(old self, kept, self, result)
  claim if is_compact(old @parts) { is_compact(@parts) and is_compact(result.parts) }
  claim @parts.size + result.parts.size
    == old @parts.size + if is_boundary(old @parts, kept) { 0 } else { 1 }

  // No request gains or loses a sector.
  claim every id: Int {
    sectors_of(@parts, id) + sectors_of(result.parts, id) == sectors_of(old @parts, id)
  }

  (whole_parts, left_to_keep) = @locate(kept)
  var rest = @parts.split_off(whole_parts)
  if left_to_keep > 0 {
    @parts.push(Part { ..rest[0], sectors: left_to_keep })
    rest[0].sectors -= left_to_keep
  }

  // Otherwise each small piece that's split off a large one would keep the large one's memory.
  @parts.shrink_to_fit()
  Piece { queue: @queue, parts: rest }
}

// Whether a split there would fall inside a part, and so add one.
pub fn Piece.would_cut(self, kept: Sectors) -> Bool {
  require kept < @sectors()
  claim result == not is_boundary(@parts, kept)

  (_, left_to_keep) = @locate(kept)
  left_to_keep > 0
}

// Returns how many whole parts the first `kept` sectors take, and how many sectors of the next.
fn Piece.locate(self, kept: Sectors) -> (Int, Int) {
  claim 0 <= result.0 < @parts.size and 0 <= result.1 < @parts[result.0].sectors
  claim @parts[..result.0].sum(part => part.sectors) + result.1 == kept
  claim (result.1 == 0) == is_boundary(@parts, kept)

  var whole_parts = 0, left_to_keep: Int = kept
  while @parts[whole_parts].sectors <= left_to_keep {
    // Each sector to keep is in a part that has been passed, or is still left.
    invariant @parts[..whole_parts].sum(part => part.sectors) + left_to_keep == kept

    left_to_keep -= @parts[whole_parts].sectors
    whole_parts += 1
  }

  (whole_parts, left_to_keep)
}
