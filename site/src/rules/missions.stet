// The missions, from the easiest to the hardest.
import ./blueprint { Blueprint, Job, Mooring, arc, at, burst }
import ./vector { Vector }
import ./walk { Mission }

pub table Shift | title: Str   | briefing: Str {
  first_push    | "First Push" | "The antenna is out, and the spoke that led to it is gone."
}

pub fn Shift.mission(self) -> Mission {
  match self {
    :first_push => first_push().mission()
  }
}

const hub = Vector {}

fn first_push() -> Blueprint {
  Blueprint {
    trusses: [
      [at(8.0, 0.0), hub, at(8.0, 180.0)],
      [at(8.0, 90.0), hub, at(8.0, 270.0)],
      arc(28.0, 125.0, 235.0),
      arc(28.0, -55.0, 35.0),
    ],
    tanks: [
      Mooring { anchor: at(8.0, 180.0), place: at(14.5, 180.0), tether: 5.0 },
      Mooring { anchor: at(8.0, 90.0), place: at(16.0, 80.0), bladders: 4 },
      Mooring { anchor: at(28.0, 235.0), place: at(25.0, 252.0), tether: 6.0 },
      Mooring { anchor: at(28.0, -10.0), place: at(21.0, -10.0), tether: 6.0 },
    ],
    jobs: [Job { name: "Antenna", place: at(28.0, 200.0), seconds: 5 }],
    bursts: [
      burst(20, 4, :common), burst(45, 4, :common), burst(72, 5, :medium), burst(100, 6, :extreme),
    ],
    turn_seconds: 120,
    par_seconds: 40,
  }
}
