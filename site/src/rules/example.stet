// The plan that a first visit opens with. Its futsal court is a little out of line on purpose, so
// that there's something to snap.
import ./court { Court }
import ./plan { Plan }
import ./sports

pub fn plan() -> Plan {
  var futsal = Court { ..sports.futsal, id: 3, left: 2880, top: 4380 }
  futsal.length.size = 28_240
  futsal.width.size = 15_240
  Plan {
    courts: [
      Court { ..sports.basketball, id: 1, left: 3000, top: 4500 },
      Court { ..sports.volleyball, id: 2, left: 22_000, top: 3000, turns: 1 },
      futsal,
      Court { ..sports.badminton, id: 4, left: 3360, top: 5400, turns: 1 },
      Court { ..sports.badminton, id: 5, name: "Badminton 2", left: 10_900, top: 5400, turns: 1 },
    ],
  }
}
