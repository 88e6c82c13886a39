// Why a run gave up before every command was learned.
import ./ballots { Round }
import ./quorums { Quorums }
import ./simulation { Settings }

pub type Obstacle = too_few_up(needed: Size, up: Int) | all_lost | out_of_retries

// Only blames the retries if nothing else stood in the way. Round 0 is the one round that needs no
// recovery quorum, and the coordinator leaves it by preparing a recovery round.
pub fn find_obstacle(settings: Settings, last_round: Round) -> Obstacle {
  up = settings.acceptors_up()
  Quorums { fast, recovery } = settings.quorums
  if up < recovery and (last_round > 0 or up < fast) { return :too_few_up(recovery, up) }
  if settings.loss == 100 { :all_lost } else { :out_of_retries }
}

pub fn Obstacle.message(self) -> Text {
  gave_up = "gave up before every command was learned"
  match self {
    :too_few_up(needed, up) => "{gave_up}: a recovery round needs {needed}, and --down leaves {up}"
    :all_lost => "{gave_up}: --loss 100 loses every message"
    :out_of_retries => "{gave_up} (see --retries)"
  }
}
