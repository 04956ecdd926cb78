// The lines of customers.jsonl.
import ./coverage { Source }

// Passes `add` a line for each customer.
pub fn write<E>(source: Source, add: fn([u8]) fails E) {
  // No customer gets a second line.
  claim before write_line(id, _, _) {
    every write_line(earlier, _, _) returned _ { earlier != id }
  }

  // Each line is a record that was read for that customer.
  claim before write_line(id, record, _) { source.has_record(id, record) }

  // Every customer who was read gets a line.
  claim if succeeds {
    every id: Text {
      if source.has(id) {
        any write_line(written, _, _) returned _ { written == id }
      }
    }
  }

  claim if succeeds { write_line.calls.size == source.records().size }

  for id, record in source.records() { write_line(id, record, add) }
}

// The id is there for the claims above.
fn write_line<E>(_id: Str, record: Str, add: fn([u8]) fails E) {
  require not record.has('\n')

  add("{record}\n")
}
