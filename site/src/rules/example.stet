// The plan that a first visit opens with. Its futsal court is a little out of line on purpose, so
// that there's something to snap.
import ./court { Court }
import ./plan { Plan }
import ./sports
import ./ticks { mm }

pub fn plan() -> Plan {
  var futsal = Court { ..sports.futsal, id: 3, left: mm(2880), top: mm(4380) }
  futsal.length.size = mm(28_240)
  futsal.width.size = mm(15_240)
  Plan {
    ..Plan.bare(),
    courts: [
      Court { ..sports.basketball, id: 1, left: mm(3000), top: mm(4500) },
      Court { ..sports.volleyball, id: 2, left: mm(22_000), top: mm(3000), turns: 1 },
      futsal,
      Court { ..sports.badminton, id: 4, left: mm(3360), top: mm(5400), turns: 1 },
      Court {
        ..sports.badminton,
        id: 5,
        name: "Badminton 2",
        left: mm(10_900),
        top: mm(5400),
        turns: 1,
      },
    ],
  }
}
