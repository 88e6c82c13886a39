// How many acceptors each kind of round needs.

pub type AcceptorCount = Size where it >= 1

// The coordinator waits for a recovery quorum's promises in both kinds of round.
pub data Quorums { fast: Size, recovery: Size }

// Whether any two recovery quorums share an acceptor, as do any two fast quorums and a recovery
// quorum. Agreement rests on that.
pub fn Quorums.are_safe_for(self, acceptor_count: AcceptorCount) -> Bool {
  @fast <= acceptor_count
    and @recovery <= acceptor_count
    and 2 * @recovery > acceptor_count
    and 2 * @fast + @recovery > 2 * acceptor_count
}

// The smallest recovery quorum, and the smallest fast quorum that goes with it.
pub fn Quorums.usual(acceptor_count: AcceptorCount) -> Quorums {
  claim result.are_safe_for(acceptor_count)
  claim 2 * (result.recovery - 1) <= acceptor_count
  claim 2 * (result.fast - 1) + result.recovery <= 2 * acceptor_count

  recovery = majority(acceptor_count)
  Quorums { fast: smallest_fast(acceptor_count, recovery), recovery }
}

fn majority(acceptor_count: AcceptorCount) -> Size {
  // It's the smallest size at which any two quorums share an acceptor.
  claim 2 * (result - 1) <= acceptor_count < 2 * result

  acceptor_count / 2 + 1
}

// A fast quorum has more than half of any recovery quorum.
fn smallest_fast(acceptor_count: AcceptorCount, recovery: Size) -> Size {
  require 1 <= recovery <= acceptor_count

  // It's the smallest size at which any two fast quorums and a recovery quorum share an acceptor.
  claim 2 * (result - 1) + recovery <= 2 * acceptor_count < 2 * result + recovery

  acceptor_count - (recovery - 1) / 2
}
