// What the tests in history/ start from.
import ./samples { march, sample }

fn on(based_on: Size, protocol: Protocol) -> Proposal { Proposal { based_on, protocol } }

// The board approved the sample on March 1.
fn begun() -> History {
  var history = History.new()
  history.approve(on(0, sample()), 1, :board, march(1))
  history
}
