// The reasons for which a request that's well formed is refused. A case's name is its error code.
import error

pub table Refusal    | status: u16 | message: error.Sentence {
  unknown_base       | 400         | "based_on has to be one of the study's versions, or 0 if it has none."
  no_change          | 400         | "This changes nothing."
  too_far_ahead      | 400         | "not_before can be at most 366 days from today."
  conflict           | 409         | "A field was changed after based_on. Propose this again on the latest version."
  flawed_merge       | 409         | "This doesn't fit together with the changes made after based_on."
  needs_board        | 409         | "Only the full board can approve this."
  urgent_cannot_wait | 400         | "An urgent change starts today, so it can't have not_before."
  not_governing      | 409         | "An urgent change has to be based on the version that governs today."
  not_a_reduction    | 409         | "An urgent change has to reduce the burden, and do nothing else."
  undoes_reduction   | 409         | "An urgent change can't be heavier than a version that's waiting to start."
  drops_safeguard    | 409         | "This would drop a new or heavier session that's waiting along with more vulnerable recruits. The study can still be halted."
  in_effect          | 409         | "An urgent change can't be withdrawn. File an amendment to undo it."
  nothing_to_cancel  | 409         | "A cancellation needs a version that governs today, and one that's waiting to start."
  outdated           | 409         | "A version was added or has started since this cancellation was filed."
  closed             | 409         | "This amendment has been decided or withdrawn."
  stale_vote         | 409         | "The study has changed since you read this amendment. Read it again."
  not_on_board       | 403         | "Only the board can vote."
  own_amendment      | 403         | "Nobody can vote on their own amendment."
  chair_only         | 403         | "This is for the chair."
}

pub fn Refusal.error(self) -> error.Error { error.new(@status, @message, code: "{self}") }
