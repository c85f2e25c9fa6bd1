# Notes

## Open questions
SPEC.md leaves these open. Each is followed by what the service does until the owner says otherwise.

- **What are the limits?** The brief gives none, so those in README.md are placeholders for the board to confirm. They're the same for every study.
- **Does a large decrease go to the full board?** Yes. Drift counts in both directions, since halving a study or its pay is a large change too.
- **What is a rest?** One block of at least 10 minutes, or the end of a session. Sessions are taken to be on separate days.
- **What is a quorum?** More than half of the board, counting the chair, and at least two people. That many have to approve.
- **What if the review after an urgent change rejects it?** The rejection is recorded, and the lighter version goes on governing until an amendment replaces it. Going back by itself would raise the burden, perhaps to a version that nobody has seen.
- **Whose date is it?** Dates are in UTC.

## Rules that must always hold
1. Small amendments that together cross a limit always go to the full board.
2. Two amendments to the same field never merge silently.
3. Exactly one approved version governs any date from a study's first approval on, and a day that's over never gets another.
4. An urgent change skips prior review only by reducing burden.
5. The full board has approved a version only if a quorum of its members voted for that very version, and nobody approves their own amendment.
6. Nobody counts as having consented to something other than what they signed.
7. Only people whom the ethics office has let in see or change a study.
