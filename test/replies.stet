// The parts of the server's replies that the scripts read.
import json { Json }

pub data Refusal is Json { error: Text }
pub data Session is Json { token: Text }
pub data Sensor is Json { key: Text }
pub data Outcome is Json { accepted: Int }

pub data Lot is Json { id: Text }
pub data Pallet is Json { status: Text, room: Text, holds: List<Text>, lots: List<Lot> }

pub data Point is Json { minutes: Int }
pub data Stay is Json { room: Text }
pub data UnplacedMove is Json { room: Text }

pub data Timeline is Json {
  stays: List<Stay>,
  unplaced_moves: List<UnplacedMove>,
  points: List<Point>,
}

pub data History is Json { lots: List<Timeline> }

pub data Entry is Json { label: Text, holds: List<Text> }
pub data Plan is Json { ship: List<Entry>, hold: List<Entry> }

pub data Count is Json { received: Int, stored: Int, shipped: Int }
pub data Stock is Json { stock: List<Count> }

pub data Cases is Json { stored: Int, shipped: Int }
pub data CoveredLot is Json { pallet: Text, cases: Int }
pub data Report is Json { cases: Cases, lots: List<CoveredLot> }
