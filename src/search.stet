// The service's search, as the rest of the program sees it.
import ./windows { Positions, Window }

pub data Customer { id: Text, json: Text, positions: Positions }

// Why a record on a page is left out. No reading could export a bad record, but a record with a
// fraction is a customer's, and a search that isn't by that field can export it.
pub table Flaw | is_bad_record: Bool | explanation: Str {
  no_id        | true                | "a record had no usable id, and was left out"
  not_utf8     | true                | "a record wasn't UTF-8, and was left out"
  fraction     | false               | "a record had a fraction, and a --split-by range only has whole numbers"
}

pub type BadFlaw = Flaw where it.is_bad_record

pub data BadRecord { flaw: BadFlaw, likeness: Text, positions: Positions }

// A record that's left out keeps its place on a page, since the service's offsets and counts
// include it. Its `likeness` is only for knowing it again where two pages meet. A fraction is
// between two of the positions that were searched for, so it has none of its own.
pub type Item = customer(Customer) | bad(BadRecord) | fraction(likeness: Text)

pub fn Item.as_customer(self) -> Customer? {
  if self is :customer(customer) { customer } else { none }
}

pub fn Item.as_bad_record(self) -> BadRecord? {
  if self is :bad(record) { record } else { none }
}

pub fn Item.flaw(self) -> Flaw? {
  match self {
    :customer(_) => none
    :bad(record) => record.flaw
    :fraction(_) => :fraction
  }
}

// Whether its own fields show that it belongs in the window that was searched.
pub fn Item.is_known_match(self, searched: Window) -> Bool {
  match self {
    :customer(customer) => searched.has(customer.positions)
    :bad(record) => searched.has(record.positions)
    :fraction(_) => true
  }
}

// `count` is the number of matches in the whole window, even beyond the cap.
pub data Page { count: Size, items: List<Item> }

pub spec fn Page.has(self, id: Text, json: Text) -> Bool {
  any item in @items {
    item is :customer(customer) and customer.id == id and customer.json == json
  }
}

pub spec fn Page.is_sound(self) -> Bool {
  every item in @items { item is :customer(_) }
}

pub port Search {
  page(window: Window, offset: Size, limit: Int) within forever
    -> found(Page) | failed(SearchFailed)
}

// Pages overlap by one record, so it takes two to make progress.
pub type TwoOrMore = Int where it >= 2

// The service only returns the first `cap` matches of a search.
pub data Limits { cap: TwoOrMore, page_size: TwoOrMore }

// A search that was cut off ended for a reason that has nothing to do with its window.
pub data SearchFailed { reason: Text, was_cut_off: Bool = false }

// A signal ended the search, or kept it from being sent.
pub const stopped = SearchFailed { reason: "the run was stopped", was_cut_off: true }

// A search isn't sent during an outage.
pub const not_tried = SearchFailed {
  reason: "not tried, because the service had stopped answering",
  was_cut_off: true,
}

// Asks for as many records from `offset` on as the limits allow.
pub fn page_at(window: Window, offset: Size, limits: Limits) -> Page {
  require offset < limits.cap

  ask(window, offset, min(limits.page_size, limits.cap - offset))
}

pub fn count(window: Window) -> Size { ask(window, 0, 1).count }

pub spec fn gave_count(window: Window, number: Int) -> Bool {
  any Search.page(asked, _, _) returned :found(page) { asked == window and page.count == number }
}

fn ask(window: Window, offset: Size, limit: Int) -> Page {
  match Search.page(window, offset, limit) {
    :found(page) => page
    :failed(failure) => fail failure
    :timed_out | :canceled | :malformed => fail stopped
  }
}
