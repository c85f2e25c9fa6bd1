// The reasons for which a request that's well formed is refused. A case's name is its error code.

pub table Refusal | status: u16 | message: Literal {
  conflict        | 409         | "A field was changed after based_on. Propose this again on the latest version."
  flawed_merge    | 409         | "This doesn't fit together with the changes made after based_on."
  needs_board     | 409         | "Only the full board can approve this."
  closed          | 409         | "This amendment has been decided or withdrawn."
  stale_vote      | 409         | "The study has changed since you read this amendment. Read it again."
  not_on_board    | 403         | "Only the board can vote."
  own_amendment   | 403         | "Nobody can vote on their own amendment."
  chair_only      | 403         | "This is for the chair."
}
