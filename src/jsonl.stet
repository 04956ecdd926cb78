// The lines of customers.jsonl.
import ./coverage { Coverage, Record }

// Passes `add` a line for each customer.
pub fn write<E>(found: Coverage, add: fn([u8]) fails E) {
  // No customer gets a second line.
  claim before write_line(id, _, _) {
    every write_line(earlier, _, _) returned _ { earlier != id }
  }

  // Each line is a record that was read for that customer.
  claim before write_line(id, record, _) { found.has_record(id, record) }

  // Every customer who was read gets a line.
  claim if succeeds {
    every id: Text {
      if found.has(id) {
        any write_line(written, _, _) returned _ { written == id }
      }
    }
  }

  claim if succeeds { write_line.calls.size == found.records().size }

  for id, record in found.records() { write_line(id, record, add) }
}

// The id is there for the claims above.
fn write_line<E>(_id: Str, record: Record, add: fn([u8]) fails E) {
  require not record.json.has('\n')

  add("{record.json}\n")
}
