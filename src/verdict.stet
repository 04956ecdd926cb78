// Judges whether what was found in a window is all of it.
part of coverage

pub table Status    | explanation: Str {
  complete          | "its records match the server's count"
  capped            | "it reaches the cap, and can't be split any further"
  shifted           | "its records kept changing while they were read"
  miscounted        | "its pages don't match the server's count"
  does_not_add_up   | "its pieces don't add up to the server's count"
  incomplete_pieces | "some of its pieces are incomplete"
  failed            | "its search failed"
  mixed             | "it has customers from an earlier reading, whom the last one didn't find"
}

// The rule for calling a window complete, in the spec's words.
pub spec fn Coverage.is_accounted_for(self, cap: Int) -> Bool {
  @count is some(count)
    and @distinct == count
    and @was_steady
    and @error is none
    and @left_out.is_empty()
    and @carried.is_empty()
    and match @source {
      :pages(_) => count < cap
      :pieces(pieces) => every piece in pieces { piece.is_accounted_for(cap) }
    }
}

pub fn Coverage.status(self, cap: Int) -> Status {
  claim (result is :complete) == @is_accounted_for(cap)

  if @error is not none { return :failed }

  count = @count else return :failed
  matches_count = @distinct == count and @left_out.is_empty()
  match @source {
    :pages(_) if count >= cap => :capped
    :pages(_) if not @was_steady => :shifted
    :pages(_) if not matches_count => :miscounted
    :pages(_) if not @carried.is_empty() => :mixed
    :pages(_) => :complete
    :pieces(pieces) => {
      for piece in pieces {
        if piece.status(cap) is not :complete {
          return if @hides_a_shortfall(pieces, count) {
            :does_not_add_up
          } else {
            :incomplete_pieces
          }
        }
      }

      if not @was_steady {
        :shifted
      } else if not matches_count {
        :does_not_add_up
      } else if not @carried.is_empty() {
        :mixed
      } else {
        :complete
      }
    }
  }
}

// Whether an instant's pieces lack a customer, which the records that they left out would hide.
// Only bad records excuse a shortfall, since one with a fraction is just such a customer.
fn Coverage.hides_a_shortfall(self, pieces: [Coverage], count: Size) -> Bool {
  @window.is_instant()
    and @was_steady
    and not @has_error()
    and not @flaws().is_empty()
    and pieces.sum(piece => piece.distinct) + @bad_record_count() < count
}

pub fn Coverage.is_complete(self, cap: Int) -> Bool { @status(cap) is :complete }

// Whether the window is complete but for its bad records, so that no other reading could add to it.
pub fn Coverage.is_fully_read(self, cap: Int) -> Bool {
  count = @count else return false
  if @error is not none or not @was_steady or not @carried.is_empty() { return false }
  if @distinct + @bad_record_count() != count { return false }

  match @source {
    :pages(_) => count < cap
    :pieces(pieces) => pieces.all(piece => piece.is_fully_read(cap))
  }
}

// Whether the window was fully read, or else the half of its dates that has this time, at any
// depth.
spec fn Coverage.is_fully_read_at(self, created: Int, cap: Int) -> Bool {
  @is_fully_read(cap)
    or (@window.span_on(0).first < @window.span_on(0).last
      and @source is :pieces(halves)
      and halves.size == 2
      and if created < halves[1].window.span.first {
        halves[0].is_fully_read_at(created, cap)
      } else {
        halves[1].is_fully_read_at(created, cap)
      })
}
