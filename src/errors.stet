// Decides which error a window keeps, each time that one of its searches fails.
import ./search { SearchFailed }

// A recount only asks whether what was read before still stands. Any other search is needed.
pub type Purpose = needed | recount

// `had` is the window's error from an earlier pass or run.
pub fn kept(had: Text?, failure: SearchFailed, purpose: Purpose = :needed) -> Text? {
  // A window that lacks a search that it needs, or that had failed before, is left with an error.
  claim (result is not none) == (purpose is :needed or had is not none)

  // A window that had no failure keeps its standing if it can't be counted again.
  if had is none and purpose is :recount { return none }

  // A search that was cut off says nothing new about the window.
  if had is not none and failure.was_cut_off { return had }

  failure.reason
}
