// Windows and readings for the tests of several modules.
import ./coverage { Coverage, Doubts, Record }
import ./windows { Span, Window }

pub fn window(take fixed: List<Int>, first: Int, last: Int) -> Window {
  Window { fixed, span: Span { first, last } }
}

// A window that was paged through. Each customer's record is their id and then the `label`, which
// tells two readings apart. An id that's a number is the creation time too.
pub fn paged(
  take where_read: Window,
  count: Size,
  ids: [Str],
  label: Str = "record",
  take doubts: Doubts = Doubts {},
) -> Coverage {
  records = Map.of(ids, id => {
    ("{id}", Record { json: "{id} {label}", created: id.to_int() else 0 })
  })

  Coverage.new(where_read, count, :pages(records), doubts)
}
