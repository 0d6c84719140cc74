// Estimates the bytes that captures and answers take, so that memory.stet can be asked for them.
//
// The sizes are on the high side, to allow for the tables that hold things and for the allocator's
// rounding. The scripts in test/ check that they're enough.
import ./tables

// Most of a capture is lists with a time for every culprit. Totals have wider times than the rest.
const time_size = 8
const total_size = 16

// A list that grows may have as much again to spare.
const with_spare = 2

// What following a phone takes, besides those lists.
const request_size = 512        // a request and its piece, in the tracker's tables
const followed_open_size = 160  // an open in the collector's list, with spare room and copies

// What a stopped open's breakdown takes. It's frozen, so it has no room to spare.
const breakdown_size = 160
const breakdown_time_size = time_size + 4  // The allocator adds less than half.

// What each of these takes in a copy of the findings.
const copied_row_size = 400               // a row of totals, without its times
const copied_total_size = total_size + 2  // one of those times, with the allocator's rounding
const copied_culprit_size = 500           // a name, and a time in each of the 40 worst waits
const copied_queue_size = 160             // a queue's two gauges
const copied_open_size = 40               // an open, which shares its breakdown with other copies

// What an answer takes.
const longest_row_size = 320     // a line of a table, with the longest names and times
const listed_capture_size = 160  // a capture's number, phone and status

// This covers a piece with room to spare, the connection's buffer, and the order of the rows.
const sending_size = 5 * tables.piece_size

// The counts that decide how much memory a capture takes.
pub data Footprint {
  culprits: Size,
  in_flight: Size,
  rows_of_totals: Size,
  queues: Size,
  opens: Size,
  opens_under_way: Size,
  breakdown_times: Size,  // in all the opens that have stopped
}

// What it takes to carry on following the phone from here.
pub fn Footprint.to_follow(self) -> Size {
  times = with_spare * time_size * @culprits
  totals = (with_spare + 1) * total_size * @culprits  // They're also copied into the findings.
  @in_flight * (request_size + times)
    + @rows_of_totals * totals
    + @opens * followed_open_size
    + @opens_under_way * 2 * times  // for its waiting and its service
    + @of_breakdowns()
}

// What the findings take once they're published.
pub fn Footprint.of_findings(self) -> Size { @of_copy() + @of_breakdowns() }

// What each further copy of the findings takes.
pub fn Footprint.of_copy(self) -> Size {
  @rows_of_totals * (copied_row_size + copied_total_size * @culprits)
    + @culprits * copied_culprit_size
    + @queues * copied_queue_size
    + @opens * copied_open_size
}

fn Footprint.of_breakdowns(self) -> Size {
  @opens * breakdown_size + @breakdown_times * breakdown_time_size
}

// What an answer holds while an engineer reads it, if it keeps `source_size` bytes to make its rows
// from. It's none if the rows fit in one piece, since nothing is held then.
pub fn of_answer(rows: Int, source_size: Size) -> Size? {
  if rows <= tables.piece_size / longest_row_size { none } else { sending_size + source_size }
}

pub fn of_captures_list(captures: Size) -> Size? {
  of_answer(rows: captures, source_size: captures * listed_capture_size)
}
