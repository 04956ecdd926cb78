// Customers to put in the shop, with the options and filters that go with them.
import server/scenarios { Peers }
import ./shop { Row, Shop }

with scenarios, Peers = Shop {}

// Three customers signed up in the first seconds of 2026, and six were imported at 00:00:05.
pub fn customers() -> List<Row> {
  seconds = [0, 1, 7, 5, 5, 5, 5, 5, 5]
  List.filled_by(9, id => Row {
    id,
    created: 1_767_225_600 + seconds[id],
    plan: if id < 5 { "free" } else { "team" },
  })
}

pub const dates = "--since 2026-01-01 --until 2026-01-01T00:00:08Z"
pub const all_dates = "created:1767225600..1767225607"
pub const half_with_import = "created:1767225604..1767225607"
pub const small = "--cap 4 --page-size 2"
pub const both_fields = "--split-by plan:free,team --split-by id:0..9"

// Gives the shop the usual cap, and the customers from 1 to `size`, a second apart.
pub fn fill_shop(size: Size) {
  Peers.cap = 1000
  Peers.rows = List.filled_by(size, at => Row { id: at + 1, created: 1_600_000_001 + at })
}

// These make four unsplit windows of 800, of the customers of `fill_shop(3200)`.
pub const four_windows = "--since 2020-09-13T12:26:41Z --until 2020-09-13T13:20:01Z"
pub const early_half = "created:1600000001..1600001600"
pub const late_half = "created:1600001601..1600003200"

// Sends a customer of `fill_shop` with these members in place of its id.
pub fn spoil(id: Int, members: [u8]) {
  Peers.sent_as[id] = concat(["\{", members, ",\"created\":{1_600_000_000 + id}}"])
}

pub fn add_customers(count: Size, created: Int?) {
  for _ in 0..count {
    id = Peers.rows.size + 1
    Peers.rows.push(Row { id, created })
    if created is none {
      Peers.sent_as[id] = concat(["\{\"id\":{id},\"created\":null}"])
    }
  }
}

// Gives the shop the usual cap, and customers with these ids, all created at one instant.
pub fn import_ids(first: Int, last: Int) {
  Peers.cap = 1000
  Peers.rows =
    List.filled_by(last - first + 1, at => Row { id: first + at, created: 1_600_000_000 })
}

pub const one_second = "--since 2020-09-13T12:26:40Z --until 2020-09-13T12:26:41Z"

pub type PageSize = Int where 2 <= it <= 4
