// Which loop a walker has chosen.
import ./loops { LoopId }

// What has been said about one walker's loop.
pub data LoopHistory { registered: LoopId? = none }

pub fn LoopHistory.choice(self) -> LoopId? { @registered }
