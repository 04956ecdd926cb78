// Decides which windows to search, until they cover every customer.
import ./coverage { Coverage }
import ./paging
import ./search { Limits }
import ./windows { Field, Window }

pub data Plan { fields: List<Field>, limits: Limits }

// Reads everything in a window. A search that fails costs only the window that it was for.
pub fn explore(window: Window, plan: Plan) -> Coverage {
  read_or_split(window, plan) catch search.SearchFailed(e) {
    Coverage.new(window, none, :failure(e.reason))
  }
}

fn read_or_split(window: Window, plan: Plan) -> Coverage {
  pieces = window.pieces(plan.fields)
  first = search.page_at(window, 0, plan.limits)
  count = first.count
  if count >= plan.limits.cap and not pieces.is_empty() {
    return split(window, count, pieces, plan)
  }

  paging.read(window, first, plan.limits)
}

fn split(window: Window, count: Size, pieces: [Window], plan: Plan) -> Coverage {
  found = pieces.map(piece => explore(piece, plan))
  Coverage.new(window, count, :pieces(found))
}
