// Reads one window a page at a time, and notices if its records shift meanwhile.
import ./coverage { Coverage, Doubts, Findings, LooseEnds, Record, Records }
import ./errors
import ./search { BadRecord, Customer, Flaw, Item, Limits, Page, Search }
import ./stayer { Stayer }
import ./windows { Window }

// Reads the rest of a window, up to the cap, given its first page. If a search fails, the reading
// ends there, with the pages before it and an error. `had_error` is from an earlier reading.
//
// The count alone can hide a loss: if one customer is deleted and another added, it stays the same
// while a third slips between two pages. So each page begins on the last record of the one before,
// and if that record isn't there, the window has shifted. Reading goes on even so, since these may
// be the best records that we get.
pub fn read(window: Window, take first: Page, limits: Limits, had_error: Text? = none) -> Findings {
  claim before Search.page(asked, _, _) { asked == window }
  claim result.found.count is some(count)
    and (count == first.count or search.gave_count(window, count))

  // Each record is one that the service sent, and is kept under the id that it came with.
  claim result.found.source is :pages(kept)
    and every id, record in kept { was_sent(first, id, record.json) }
  claim result.found.carried.is_empty()

  // Nobody whom the service sent is dropped, even if a later page fails.
  claim every sent: Customer {
    if was_sent(first, sent.id, sent.json) { result.found.source.has(sent.id) }
  }

  // A reading that has a failed page or a bad record is never complete, whatever its count.
  claim first.is_sound() or not result.found.is_accounted_for(limits.cap)
  claim every Search.page returned answer {
    (answer is :found(page) and page.is_sound()) or not result.found.is_accounted_for(limits.cap)
  }

  // However others come and go, a customer who keeps their place in the order is in a reading
  // that's complete.
  claim every stayer: Stayer {
    if stayer.is_there_throughout(first) and result.found.is_accounted_for(limits.cap) {
      result.found.source.has(stayer.id)
    }
  }

  var page = first, offset: Size = 0
  var records = Records(), left_out = List<Flaw>(), was_steady = true, error: Text? = none
  var strays = List<BadRecord>()
  loop {
    invariant page.count == (old first).count or search.gave_count(window, page.count)

    // What's kept, together with the page in hand, is what was sent.
    invariant every id, record in records { was_sent(old first, id, record.json) }
    invariant every item in page.items {
      if item is :customer(customer) { was_sent(old first, customer.id, customer.json) }
    }

    invariant every sent: Customer {
      if was_sent(old first, sent.id, sent.json) {
        records.has(sent.id) or page.has(sent.id, sent.json)
      }
    }

    // A bad record has either been noted, or is on the page in hand.
    invariant if left_out.is_empty() and page.is_sound() {
      (old first).is_sound()
        and every Search.page returned answer { answer is :found(sent) and sent.is_sound() }
    }

    // While the pages overlap, there are no more records than places that were read.
    invariant if offset == 0 { records.is_empty() }
    invariant if was_steady and left_out.is_empty() and offset > 0 {
      records.size <= offset + 1
        and page.items.size > 0
        and page.items[0] is :customer(start)
        and records.has(start.id)
    }

    // And a stayer has either been read, or comes after the start of this page.
    invariant every stayer: Stayer {
      if stayer.is_there_throughout(old first) {
        stayer.fits(page, offset)
          and (offset == 0
            or not was_steady
            or not left_out.is_empty()
            or records.has(stayer.id)
            or (page.items[0] is :customer(start) and stayer.ahead.has(start.id)))
      }
    }

    keep(edit records, page.items)
    overlap = if was_steady and offset > 0 { 1 } else { 0 }
    left_out.extend(page.items[overlap..].filter_map(item => item.flaw()))
    strays.append(strays_among(page.items[overlap..], window))

    end = offset + page.items.size

    // So the records only match the count if the pages reached the end, and no stayer is past that.
    prove if was_steady and left_out.is_empty() { records.size <= end }
    prove every stayer: Stayer {
      if was_steady
          and left_out.is_empty()
          and end >= page.count
          and stayer.is_there_throughout(old first) {
        records.has(stayer.id)
      }
    }

    if end >= min(page.count, limits.cap) or page.items.size < 2 { break }

    offset = end - 1
    next = search.page_at(window, offset, limits) catch e {
      error = errors.kept(had_error, e)
      break
    }

    if not follows_on(page, next) { was_steady = false }
    page = next
  }

  found = Coverage.new(window, page.count, :pages(records), Doubts { was_steady, error, left_out })
  Findings { found, loose_ends: LooseEnds { strays } }
}

fn keep(edit records: Records, items: [Item]) {
  claim records.size <= old records.size + items.size
  claim if items.size > 0 and items[0] is :customer(start) and (old records).has(start.id) {
    records.size < old records.size + items.size
  }

  claim every id: Text {
    records.has(id)
      == ((old records).has(id)
        or any item in items { item is :customer(customer) and customer.id == id })
  }

  claim every id, record in records {
    (old records).get(id) == record or any item in items {
      item is :customer(customer) and customer.id == id and customer.json == record.json
    }
  }

  for item in items {
    if item is :customer(customer) { records[customer.id] = Record.of(customer) }
  }
}

fn strays_among(items: [Item], window: Window) -> List<BadRecord> {
  items.filter_map(item => {
    if item is :bad(record) and not window.has(record.positions) { some(record) } else { none }
  })
}

spec fn was_sent(first: Page, id: Text, json: Text) -> Bool {
  first.has(id, json) or any Search.page(_, _, _) returned :found(page) { page.has(id, json) }
}

fn follows_on(page: Page, next: Page) -> Bool {
  end = page.items.last() else return false
  start = next.items.first() else return false
  next.count == page.count and is_same_record(end, start)
}

fn is_same_record(a: Item, b: Item) -> Bool {
  if a is :customer(one) and b is :customer(other) { one.id == other.id } else { a == b }
}
