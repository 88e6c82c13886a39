// The inputs for tests of whole runs, which are kept small enough for the slow model.
import ./model { Model, pick_quorums }
import ./problem { Problem }
import ./simulation { Settings }

pub const names = ["a", "b", "c", "d"]

pub const max_nodes = 9

pub type NodeCount = u16 where 1 <= it <= max_nodes
pub type DownCount = u16 where 0 <= it <= 12
pub type RetryCount = u16 where 0 <= it <= 12
type Delay = u16 where 1 <= it <= 9
pub type Gap = u16 where 0 <= it <= 12
pub type Loss = Int where 0 <= it <= 60

pub data Small {
  acceptors: NodeCount,
  learners: NodeCount,
  seed: Int,
  delay: Delay,
  gap: Gap,
  quorums_index: u8? = none,  // See `pick_quorums`.
}

pub const usual = Small { acceptors: 5, learners: 2, seed: 1, delay: 5, gap: 2 }

pub fn Small.settings(self) -> Settings {
  Settings {
    acceptors: @acceptors,
    quorums: pick_quorums(@acceptors, @quorums_index),
    learners: @learners,
    seed: @seed,
    delay: @delay,
    gap: @gap,
    loss: 0,
    down: 0,
    retries: 1000,
  }
}

pub fn problem_of(model: Model) -> Problem {
  pairs = model.commuting.filter(((a, b)) => a != b)
  lines = pairs.map(((a, b)) => "commute: {names[a]} {names[b]}\n")
  problem.parse("commands: a b c d\n" + lines.join(""))
}
