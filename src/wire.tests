import codec
import ./encoding { encode }

fn decode_hex(fields: Str) -> Record {
  decode(codec.from_hex(fields.replace(" ", "")) else panic("that isn't hex"))
}

expect decode_hex("41 0201 01 6d61696c")
  == :declare(258, Activity { name: "mail", is_foreground: true })

expect decode_hex("51 e803000000000000 07000000 02 0300 01 08000000")
  == :event(1000, :queue(7, 2, 3, :write, 8))

expect decode_hex("46 ffffffffffffff7f 01000000 02000000")
  == :event(Int.max_value(), :merge(1, 2, :front))

expect decode_hex("42 e803000000000000 07000001 0301") == :event(1000, :begin_open(0x100_0007, 259))
expect decode_hex("53 e803000000000000 07000001") == :event(1000, :stop_open(0x100_0007))

expect decode_hex("") fails :wrong_size
expect decode_hex("45 00") fails :wrong_size
expect decode_hex("44 0000000000000000 010000") fails :wrong_size
expect decode_hex("5a") fails :unknown_kind('Z')
expect decode_hex("54 0000000000000080") fails :out_of_range("time")
expect decode_hex("58 0000000000000000 01000000 02000000 00000000") fails :out_of_range("sectors")
expect decode_hex("41 0100 02 61") fails :out_of_range("foreground")
expect decode_hex("41 0100 01") fails :bad_name
expect decode_hex("41 0100 01 1b") fails :bad_name

test "a record is read back once all of it has arrived" (record: Record, following: List<u8>) {
  bytes = encode([record])
  for size in 0..bytes.size { expect first_record(bytes[..size]) is none }

  stream = bytes + following
  expect decode(first_record(stream) else panic("it has arrived")) == record
}
