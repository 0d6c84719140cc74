// Decodes the binary records that a phone sends. README.md gives their layout.
import cursor { Cursor }
import ./activities { Activity }
import ./names
import ./opens { Mark }
import ./pieces { Side }
import ./requests { Operation }
import ./tracker { Tag }
import ./units { Sectors, Time }

pub type Record = declare(id: u16, activity: Activity) | event(time: Time, event: Event) | end

pub type Event =
  | queue(tag: Tag, queue: u8, activity_id: u16, operation: Operation, sectors: Sectors)
  | merge(tag: Tag, into: Tag, side: Side)
  | split(tag: Tag, new_tag: Tag, kept: Sectors)
  | dispatch(tag: Tag)
  | complete(tag: Tag)
  | loss(events: u32)
  | tick
  | begin_open(mark: Mark, activity_id: u16)
  | stop_open(mark: Mark)

pub type Malformed = unknown_kind(u8) | wrong_size | out_of_range(field: Text) | bad_name

pub Malformed is Shown {
  fn text(self) -> Text {
    match self {
      :unknown_kind(kind) => "kind {kind} isn't known"
      :wrong_size => "the size is wrong"
      :out_of_range(field) => "{field} is out of range"
      :bad_name => "the name isn't valid"
    }
  }
}

// Cuts what a phone sends into records, however it's split as it arrives.
pub type Inbox {
  bytes: List<u8> = [],
  taken: Size = 0,  // how many of the bytes are in records that have been returned
}

pub fn Inbox.new() -> Inbox { Inbox {} }

pub fn Inbox.add(edit self, take arrived: List<u8>) {
  @bytes.remove_range(0, @taken)
  @taken = 0
  @bytes.append(arrived)
}

pub fn Inbox.has_record(self) -> Bool { first_record(@bytes[@taken..]) is not none }

// Returns none if the next record hasn't all arrived, and fails if it's malformed.
pub inline fn Inbox.next_record(edit self) -> Record? {
  bytes = try first_record(@bytes[@taken..])
  @taken += 1 + bytes.size
  decode(bytes)
}

// Returns the first record in a buffer, without its size byte, or none if it hasn't all arrived.
fn first_record(buffer: [u8]) -> [u8]? {
  claim never panics

  size = try buffer.first()
  buffer.slice(1, 1 + Int(size))
}

pub fn decode(bytes: [u8]) -> Record {
  claim never panics

  var fields = cursor.new(bytes)
  record = read_record(edit fields) catch cursor.Error(_) { fail Malformed.wrong_size }
  if not fields.is_at_end() { fail Malformed.wrong_size }
  record
}

fn read_record(edit fields: Cursor) -> Record {
  match fields.u8() {
    'A' => {
      id = fields.le16()
      is_foreground = read_flag(edit fields, "foreground")
      name = names.parse(fields.bytes(fields.remaining())) else fail Malformed.bad_name
      :declare(id, Activity { name, is_foreground })
    }
    'Q' => :event(read_time(edit fields), read_queue(edit fields))
    'M' => :event(read_time(edit fields), :merge(fields.le32(), fields.le32(), :back))
    'F' => :event(read_time(edit fields), :merge(fields.le32(), fields.le32(), :front))
    'X' => :event(read_time(edit fields), read_split(edit fields))
    'D' => :event(read_time(edit fields), :dispatch(fields.le32()))
    'C' => :event(read_time(edit fields), :complete(fields.le32()))
    'L' => :event(read_time(edit fields), :loss(fields.le32()))
    'T' => :event(read_time(edit fields), :tick)
    'B' => :event(read_time(edit fields), :begin_open(fields.le32(), fields.le16()))
    'S' => :event(read_time(edit fields), :stop_open(fields.le32()))
    'E' => :end
    kind => fail Malformed.unknown_kind(kind)
  }
}

fn read_queue(edit fields: Cursor) -> Event {
  tag = fields.le32()
  queue = fields.u8()
  activity_id = fields.le16()
  operation: Operation = if read_flag(edit fields, "write") { :write } else { :read }
  :queue(tag, queue, activity_id, operation, read_sectors(edit fields))
}

fn read_split(edit fields: Cursor) -> Event {
  tag = fields.le32()
  new_tag = fields.le32()
  :split(tag, new_tag, read_sectors(edit fields))
}

fn read_time(edit fields: Cursor) -> Time {
  Time.of(fields.le64()) else fail Malformed.out_of_range("time")
}

fn read_sectors(edit fields: Cursor) -> Sectors {
  Sectors.of(fields.le32()) else fail Malformed.out_of_range("sectors")
}

fn read_flag(edit fields: Cursor, field: Str) -> Bool {
  match fields.u8() {
    0 => false
    1 => true
    else => fail Malformed.out_of_range(field)
  }
}
