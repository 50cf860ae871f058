// The missions, from the easiest to the hardest.
import ./blueprint { Blueprint, Job, Mooring, arc, at, burst }
import ./vector { Vector }
import ./walk { Mission }

pub table Shift | title: Str         | blurb: Str {
  first_push    | "First Push"       | "The antenna is out, and the spoke that led to it is gone."
  broken_wheel  | "The Broken Wheel" | "The rim is in three pieces, and two of them need work."
  long_weld     | "The Long Weld"    | "One long job at the far end. Kick a shadow over it."
  pinwheel      | "Pinwheel"         | "Three arms with a repair on each, and little shade near the hub."
  big_one       | "The Big One"      | "Four repairs, and the worst storm on record."
}

pub fn Shift.mission(self) -> Mission {
  match self {
    :first_push => first_push().mission()
    :broken_wheel => broken_wheel().mission()
    :long_weld => long_weld().mission()
    :pinwheel => pinwheel().mission()
    :big_one => big_one().mission()
  }
}

const hub = Vector {}

fn first_push() -> Blueprint {
  Blueprint {
    trusses: [
      [at(8.0, 0.0), hub, at(8.0, 180.0)],
      [at(8.0, 90.0), hub, at(8.0, 270.0)],
      arc(28.0, 125.0, 245.0),
      arc(28.0, -55.0, 35.0),
    ],
    tanks: [
      Mooring { anchor: at(8.0, 180.0), place: at(14.5, 180.0), tether: 5.0 },
      Mooring { anchor: at(8.0, 90.0), place: at(16.0, 80.0), bladders: 4 },
      Mooring { anchor: at(28.0, 228.0), place: at(22.5, 230.0), tether: 4.0 },
      Mooring { anchor: at(28.0, -10.0), place: at(21.0, -10.0), tether: 6.0 },
    ],
    jobs: [Job { name: "Antenna", place: at(28.0, 200.0), seconds: 5 }],
    bursts: [
      burst(20, 4, :common), burst(45, 4, :common), burst(72, 5, :medium), burst(100, 6, :extreme),
    ],
    turn_seconds: 120,
    par_seconds: 40,
  }
}

fn broken_wheel() -> Blueprint {
  Blueprint {
    trusses: [
      [at(8.0, 30.0), hub, at(8.0, 150.0)],
      [hub, at(8.0, 270.0)],
      arc(27.0, -20.0, 55.0),
      arc(27.0, 100.0, 175.0),
      arc(27.0, 220.0, 295.0),
    ],
    tanks: [
      Mooring { anchor: at(8.0, 30.0), place: at(15.0, 40.0), tether: 6.0 },
      Mooring { anchor: at(8.0, 150.0), place: at(15.0, 165.0), bladders: 4, tether: 6.0 },
      Mooring { anchor: at(27.0, 55.0), place: at(28.0, 72.0) },
      Mooring { anchor: at(27.0, 175.0), place: at(28.0, 192.0) },
      Mooring { anchor: at(27.0, 295.0), place: at(24.0, 312.0) },
    ],
    jobs: [
      Job { name: "Radiator", place: at(27.0, 135.0), seconds: 7 },
      Job { name: "Gyro", place: at(27.0, 255.0), seconds: 7 },
    ],
    bursts: [
      burst(18, 4, :common), burst(40, 4, :common), burst(63, 4, :medium), burst(87, 5, :medium),
      burst(112, 5, :medium), burst(136, 7, :extreme),
    ],
    turn_seconds: 150,
    par_seconds: 100,
  }
}

fn long_weld() -> Blueprint {
  Blueprint {
    trusses: [
      arc(28.0, 65.0, 120.0),
      [at(28.0, 92.5), at(21.0, 92.5)],
      [at(20.0, 185.0), hub, at(20.0, 5.0)],
      [hub, at(6.0, 275.0)],
      arc(28.0, 245.0, 310.0),
    ],
    airlock: at(28.0, 75.0),
    tanks: [
      Mooring { anchor: at(21.0, 92.5), place: at(15.0, 100.0), tether: 6.0 },
      Mooring { anchor: at(20.0, 185.0), place: at(23.0, 207.0), bladders: 4, tether: 12.0 },
      Mooring { anchor: at(6.0, 275.0), place: at(13.0, 290.0), bladders: 4, tether: 11.0 },
      Mooring { anchor: at(28.0, 310.0), place: at(27.0, 327.0), tether: 6.0 },
    ],
    jobs: [Job { name: "Main strut", place: at(28.0, 275.0), seconds: 24 }],
    bursts: [
      burst(15, 3, :common), burst(33, 6, :medium), burst(50, 6, :medium), burst(74, 5, :medium),
      burst(98, 5, :medium), burst(120, 6, :extreme), burst(144, 8, :extreme),
    ],
    turn_seconds: 160,
    par_seconds: 95,
  }
}

fn pinwheel() -> Blueprint {
  Blueprint {
    trusses: [
      [at(5.0, 60.0), hub, at(5.0, 240.0)],
      arc(16.0, 0.0, 70.0, rise: 12.0),
      arc(16.0, 120.0, 190.0, rise: 12.0),
      arc(16.0, 240.0, 310.0, rise: 12.0),
    ],
    tanks: [
      Mooring { anchor: at(5.0, 60.0), place: at(12.0, 70.0), bladders: 2 },
      Mooring { anchor: at(5.0, 240.0), place: at(11.0, 200.0), bladders: 2 },
      Mooring { anchor: at(28.0, 70.0), place: at(28.0, 85.0), tether: 5.0 },
      Mooring { anchor: at(28.0, 190.0), place: at(28.0, 205.0), tether: 5.0 },
      Mooring { anchor: at(28.0, 310.0), place: at(28.0, 325.0), tether: 5.0 },
    ],
    jobs: [
      Job { name: "Beacon", place: at(22.0, 35.0), seconds: 5 },
      Job { name: "Pump", place: at(22.0, 155.0), seconds: 5 },
      Job { name: "Relay", place: at(22.0, 275.0), seconds: 5 },
    ],
    bursts: [
      burst(15, 3, :common), burst(35, 3, :medium), burst(55, 4, :medium), burst(76, 4, :medium),
      burst(97, 4, :extreme), burst(120, 5, :extreme),
    ],
    turn_seconds: 140,
    par_seconds: 90,
  }
}

fn big_one() -> Blueprint {
  Blueprint {
    trusses: [
      [at(7.0, 45.0), hub, at(7.0, 225.0)],
      [at(7.0, 135.0), hub, at(7.0, 315.0)],
      arc(28.0, -22.0, 22.0),
      arc(28.0, 68.0, 112.0),
      arc(28.0, 158.0, 202.0),
      arc(28.0, 248.0, 292.0),
    ],
    tanks: [
      Mooring { anchor: at(7.0, 135.0), place: at(15.0, 135.0), bladders: 4, tether: 9.0 },
      Mooring { anchor: at(7.0, 315.0), place: at(15.0, 315.0), bladders: 4, tether: 9.0 },
      Mooring { anchor: at(28.0, 22.0), place: at(27.0, 38.0), tether: 6.0 },
      Mooring { anchor: at(28.0, 112.0), place: at(28.0, 128.0), bladders: 2, tether: 6.0 },
      Mooring { anchor: at(28.0, 202.0), place: at(27.0, 218.0), tether: 6.0 },
      Mooring { anchor: at(28.0, 292.0), place: at(28.0, 308.0), bladders: 2, tether: 6.0 },
    ],
    jobs: [
      Job { name: "Scrubber", place: at(28.0, 0.0), seconds: 6 },
      Job { name: "Battery", place: at(28.0, 90.0), seconds: 8 },
      Job { name: "Coolant", place: at(28.0, 180.0), seconds: 6 },
      Job { name: "Shutter", place: at(28.0, 270.0), seconds: 8 },
    ],
    bursts: [
      burst(14, 4, :medium), burst(34, 4, :medium), burst(55, 4, :extreme), burst(76, 5, :extreme),
      burst(98, 5, :extreme), burst(120, 6, :extreme), burst(143, 6, :extreme),
      burst(168, 22, :extreme),
    ],
    turn_seconds: 190,
    par_seconds: 120,
  }
}
