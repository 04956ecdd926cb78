const refused = SearchFailed { reason: "answered 403" }

test kept {
  none, refused, :needed                     => "answered 403"
  none, search.stopped, :needed              => "the run was stopped"
  none, refused, :recount                    => none
  none, search.stopped, :recount             => none
  "answered 401", refused, :needed           => "answered 403"
  "answered 401", refused, :recount          => "answered 403"
  "answered 401", search.stopped, :needed    => "answered 401"
  "answered 401", search.not_tried, :recount => "answered 401"
}
