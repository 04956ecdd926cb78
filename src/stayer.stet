// Only for claims: a customer who stays in a window, and keeps their place in its order, while any
// others come and go.
import ./search { Page, Search }

// A customer, and the ids of all who sort ahead of them whenever they're in the window.
pub data Stayer { id: Text, ahead: Set<Text> }

// Every page of the reading so far agrees that the customer is there.
pub spec fn Stayer.is_there_throughout(self, first: Page) -> Bool {
  @fits(first, 0)
    and every Search.page(_, offset, _) returned answer {
      if answer is :found(page) { @fits(page, offset) }
    }
}

// The page could be from a list that has the customer, with just the right ones ahead.
pub spec fn Stayer.fits(self, page: Page, offset: Int) -> Bool {
  any place in 0..page.count {
    every at, item in page.items {
      if item is :customer(customer) {
        (offset + at == place) == (customer.id == @id)
          and (offset + at < place) == @ahead.has(customer.id)
      }
    }
  }
}
