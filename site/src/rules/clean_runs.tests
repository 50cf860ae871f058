// A way through each mission with no dose at all, which a search found. Each order comes with the
// tick on which it's given. A change to the physics or to a mission will need new ones.
import ./astronaut { Order }
import ./missions { Shift }
import ./vector { Vector }

pub fn clean_run(shift: Shift) -> List<(Int, Order)> {
  match shift {
    :first_push => [
      (0, :crawl(:handle(0, 1))), (240, :kick(Vector(3.5, 1.0))), (960, :crawl(:handle(2, 1))),
      (1260, :kick(Vector(-3.0, -5.0))), (1530, :kick(Vector(-6.0, 0.0))), (1710, :crawl(:rung(4))),
    ]
    :broken_wheel => [
      (120, :crawl(:handle(0, 1))), (360, :kick(Vector(6.0, 0.0))), (690, :kick(Vector(0.0, 6.0))),
      (1110, :crawl(:rung(64))), (1800, :crawl(:handle(4, 1))), (2280, :kick(Vector(-1.5, -5.5))),
      (2850, :kick(Vector(4.5, -4.0))), (3210, :crawl(:rung(43))), (3570, :crawl(:rung(50))),
      (4020, :crawl(:rung(43))), (4500, :crawl(:handle(3, 1))), (4980, :kick(Vector(-5.5, -2.5))),
      (5340, :crawl(:handle(3, 1))), (5490, :kick(Vector(-6.0, 1.0))),
    ]
    :long_weld => [
      (360, :crawl(:handle(0, 1))), (690, :kick(Vector(4.0, 4.0))),
      (1170, :kick(Vector(-4.5, 1.0))), (1770, :kick(Vector(2.5, 5.5))), (2970, :crawl(:rung(56))),
      (3330, :crawl(:rung(52))), (4230, :crawl(:rung(59))), (4800, :crawl(:handle(3, 1))),
      (4980, :kick(Vector(-0.5, -5.5))), (5550, :crawl(:rung(3))),
    ]
    :pinwheel => [
      (0, :crawl(:handle(1, 1))), (300, :kick(Vector(3.0, -5.0))), (810, :crawl(:handle(3, 1))),
      (1200, :kick(Vector(-5.5, 1.5))), (1560, :crawl(:rung(51))), (2340, :crawl(:handle(4, 1))),
      (2730, :kick(Vector(3.0, -4.5))), (2910, :crawl(:handle(4, 0))),
      (3120, :kick(Vector(1.0, -4.5))), (3450, :crawl(:rung(15))), (3990, :crawl(:handle(2, 1))),
      (4380, :kick(Vector(2.5, 5.0))), (4650, :crawl(:rung(3))),
    ]
    :big_one => [
      (0, :crawl(:handle(0, 2))), (270, :kick(Vector(3.5, 1.0))), (1050, :crawl(:handle(4, 1))),
      (1350, :kick(Vector(-6.0, 0.0))), (1980, :kick(Vector(3.0, 5.0))), (2280, :crawl(:rung(62))),
      (2970, :crawl(:handle(5, 1))), (3300, :kick(Vector(4.0, -3.5))),
      (3420, :crawl(:handle(5, 1))), (3660, :kick(Vector(-3.0, -4.0))),
      (4320, :crawl(:handle(2, 1))), (4620, :kick(Vector(4.5, -4.0))), (4950, :crawl(:rung(36))),
      (5340, :crawl(:handle(3, 1))), (5640, :kick(Vector(-4.0, 1.5))), (5940, :crawl(:rung(36))),
      (6270, :crawl(:handle(3, 1))), (6570, :kick(Vector(-0.5, 5.5))), (6780, :crawl(:rung(4))),
    ]
  }
}
