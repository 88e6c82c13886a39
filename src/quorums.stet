// How many acceptors each kind of round needs.

pub type AcceptorCount = Size where it >= 1

// The coordinator waits for a recovery quorum's promises in both kinds of round.
pub data Quorums { fast: Size, recovery: Size }

// Whether any two recovery quorums share an acceptor, as do any two fast quorums and a recovery
// quorum. Agreement rests on that.
pub fn Quorums.are_safe_for(self, acceptor_count: AcceptorCount) -> Bool {
  @fast <= acceptor_count
    and @recovery <= acceptor_count
    and 2 * @recovery > acceptor_count
    and 2 * @fast + @recovery > 2 * acceptor_count
}

// The smallest recovery quorum, and the smallest fast quorum that goes with it.
pub fn Quorums.usual(acceptor_count: AcceptorCount) -> Quorums {
  claim result.are_safe_for(acceptor_count)
  claim 2 * (result.recovery - 1) <= acceptor_count
  claim 2 * (result.fast - 1) + result.recovery <= 2 * acceptor_count

  recovery = majority(acceptor_count)
  Quorums { fast: smallest_fast(acceptor_count, recovery), recovery }
}

pub type BadSize =
  | fast_out_of_range
  | recovery_out_of_range
  | recovery_too_small(smallest: Size)
  | fast_too_small(smallest: Size, recovery: Size)

pub fn BadSize.message(self, acceptor_count: Int) -> LogLine {
  match self {
    :fast_out_of_range => "--fast has to be from 1 to {acceptor_count}, the number of acceptors"
    :recovery_out_of_range =>
      "--recovery has to be from 1 to {acceptor_count}, the number of acceptors"
    :recovery_too_small(smallest) => "--recovery has to be at least {smallest} of {acceptor_count}, or two recovery quorums might share no acceptor"
    :fast_too_small(smallest, recovery) => "--fast has to be at least {smallest} of {acceptor_count} when --recovery is {recovery}, or two fast quorums and a recovery quorum might share no acceptor"
  }
}

// A size that's left out is the usual one, whatever the other is.
pub fn Quorums.choose(acceptor_count: AcceptorCount, fast: Int?, recovery: Int?) -> Quorums {
  spec wanted_fast = fast else Quorums.usual(acceptor_count).fast
  spec wanted_recovery = recovery else Quorums.usual(acceptor_count).recovery

  // Sizes are only refused if they're too large, or their quorums needn't overlap.
  claim succeeds
    == (wanted_fast <= acceptor_count
      and wanted_recovery <= acceptor_count
      and 2 * wanted_recovery > acceptor_count
      and 2 * wanted_fast + wanted_recovery > 2 * acceptor_count)
  claim if succeeds {
    result.fast == wanted_fast and result.recovery == wanted_recovery
  }

  usual = Quorums.usual(acceptor_count)
  fast_size = within_range(fast else usual.fast, acceptor_count) else fail BadSize.fast_out_of_range
  recovery_size = within_range(recovery else usual.recovery, acceptor_count)
    else fail BadSize.recovery_out_of_range

  if recovery_size < usual.recovery { fail BadSize.recovery_too_small(usual.recovery) }
  smallest = smallest_fast(acceptor_count, recovery_size)
  if fast_size < smallest { fail BadSize.fast_too_small(smallest, recovery_size) }
  Quorums { fast: fast_size, recovery: recovery_size }
}

fn within_range(size: Int, acceptor_count: AcceptorCount) -> Size? {
  if 1 <= size <= acceptor_count { size } else { none }
}

fn majority(acceptor_count: AcceptorCount) -> Size {
  // It's the smallest size at which any two quorums share an acceptor.
  claim 2 * (result - 1) <= acceptor_count < 2 * result

  acceptor_count / 2 + 1
}

// A fast quorum has more than half of any recovery quorum.
fn smallest_fast(acceptor_count: AcceptorCount, recovery: Size) -> Size {
  require 1 <= recovery <= acceptor_count

  // It's the smallest size at which any two fast quorums and a recovery quorum share an acceptor.
  claim 2 * (result - 1) + recovery <= 2 * acceptor_count < 2 * result + recovery

  acceptor_count - (recovery - 1) / 2
}
