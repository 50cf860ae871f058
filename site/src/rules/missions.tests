import ./clean_runs { clean_run }
import ./fixtures { played_to }
import ./holds { Hold }
import ./station { beam_half_width }
import ./tank { cage_radius }
import ./walk { Walk }

fn every_mission() -> List<Mission> { Shift.all.map(shift => shift.mission()) }

test "no repair can be reached without a kick" {
  for mission in every_mission() {
    for repair in mission.repairs {
      expect Hold.rung(mission.airlock).route_to(mission.start, :rung(repair.rung)) is none
    }
  }
}

test "wherever she lands, she can crawl to a tank and kick off again" {
  for mission in every_mission() {
    for rung in 0..mission.start.station.rungs.size {
      expect mission.start.tanks.any(
        tank => Hold.rung(rung).route_to(mission.start, :rung(tank.anchor)) is not none
      )
    }
  }
}

test "tanks start clear of the trusses, on tethers that aren't stretched" {
  for mission in every_mission() {
    for tank in mission.start.tanks {
      knot = tank.handle(tank.tethered_handle()).position
      expect knot.distance_to(mission.start.rung_position(tank.anchor)) <= tank.tether_length
      for center in tank.bladder_centers() {
        for beam in mission.start.station.beams {
          expect beam.nearest_to(center).distance_to(center) >= cage_radius + beam_half_width
        }
      }
    }
  }
}

test "every burst falls within her air" {
  for mission in every_mission() {
    expect mission.forecast.bursts.all(it => 0 < it.start and it.end <= mission.air())
  }
}

test "every mission can be finished within par and with no dose" {
  shift = each(Shift.all)
  var played = Walk(shift.mission())
  for (tick, order) in clean_run(shift) {
    played = played_to(played, tick)
    expect played.ending() is none and played.obey(order) is none
  }

  while played.ending() is none { played.advance() }
  expect played.ending() == :home and played.dose == 0 and played.tick() < played.mission.par
}

test "no mission can be survived by waiting at the airlock" {
  var played = Walk(each(Shift.all).mission())
  while played.ending() is none { played.advance() }
  expect played.ending() == :overdosed
}
