// Reads one window a page at a time, and notices if its records shift meanwhile.
import ./coverage { Coverage, Records }
import ./search { Customer, Limits, Page, Search }
import ./windows { Window }

// Reads the rest of a window, up to the cap, given its first page.
//
// The count alone can hide a loss: if one customer is deleted and another added, it stays the same
// while a third slips between two pages. So each page begins on the last record of the one before,
// and if that record isn't there, the window has shifted. Reading goes on even so, since these may
// be the best records that we get.
pub fn read(window: Window, take first: Page, limits: Limits) -> Coverage {
  claim before Search.page(asked, _, _) { asked == window }

  // Each record is one that the service sent, and is kept under the id that it came with.
  claim if succeeds {
    result.source is :pages(kept) and every id, json in kept { was_sent(first, id, json) }
  }

  // Nobody whom the service sent is dropped.
  claim if succeeds {
    every sent: Customer {
      if was_sent(first, sent.id, sent.json) { result.source.has(sent.id) }
    }
  }

  var records = Records(), page = first, offset: Size = 0, was_steady = true
  loop {
    invariant every id, json in records { was_sent(old first, id, json) }
    invariant every customer in page.customers { was_sent(old first, customer.id, customer.json) }
    invariant every sent: Customer {
      if was_sent(old first, sent.id, sent.json) {
        records.has(sent.id) or page.has(sent.id, sent.json)
      }
    }

    for customer in page.customers { records[customer.id] = customer.json }

    end = offset + page.customers.size
    if end >= min(page.count, limits.cap) or page.customers.size < 2 { break }

    offset = end - 1
    next = search.page_at(window, offset, limits)
    if not follows_on(page, next) { was_steady = false }
    page = next
  }

  Coverage.new(window, page.count, :pages(records), was_steady)
}

spec fn was_sent(first: Page, id: Text, json: Text) -> Bool {
  first.has(id, json) or any Search.page(_, _, _) returned :found(page) { page.has(id, json) }
}

fn follows_on(page: Page, next: Page) -> Bool {
  next.count == page.count and next.customers.first()?.id == page.customers.last()?.id
}
