// A way through each mission with no dose at all, which a search found. Each order comes with the
// tick on which it's given. A change to the physics or to a mission will need new ones.
import ./astronaut { Order }
import ./missions { Shift }
import ./vector { Vector }

pub fn clean_run(shift: Shift) -> List<(Int, Order)> {
  match shift {
    :first_push => [
      (0, :crawl(:handle(0, 1))), (240, :kick(Vector(3.5, 1.0))), (960, :crawl(:handle(2, 1))),
      (1260, :kick(Vector(-3.0, -5.0))), (1530, :kick(Vector(-6.0, 0.0))), (1710, :crawl(:rung(4))),
    ]
    :broken_wheel => [
      (120, :crawl(:handle(0, 1))), (360, :kick(Vector(6.0, 0.0))), (690, :kick(Vector(0.0, 6.0))),
      (1110, :crawl(:rung(64))), (1800, :crawl(:handle(4, 1))), (2280, :kick(Vector(-1.5, -5.5))),
      (2640, :crawl(:handle(0, 1))), (2790, :kick(Vector(-1.0, -3.5))),
      (2850, :kick(Vector(5.0, -3.0))), (3570, :crawl(:rung(50))), (4020, :crawl(:rung(43))),
      (4620, :crawl(:handle(3, 1))), (5100, :kick(Vector(-3.5, -1.0))),
      (5460, :crawl(:handle(3, 1))), (5580, :kick(Vector(-5.5, 1.5))),
    ]
    :long_weld => [
      (360, :crawl(:handle(0, 1))), (690, :kick(Vector(4.0, 4.0))),
      (1170, :kick(Vector(-5.0, 3.0))), (1590, :kick(Vector(5.5, 1.5))), (1860, :crawl(:rung(52))),
      (3900, :crawl(:handle(3, 10))), (4740, :kick(Vector(0.0, -6.0))), (5310, :crawl(:rung(3))),
    ]
    :pinwheel => [
      (0, :crawl(:handle(1, 1))), (210, :kick(Vector(2.0, -3.0))), (870, :crawl(:handle(3, 1))),
      (1380, :kick(Vector(-5.0, 3.0))), (1680, :crawl(:rung(51))), (2250, :crawl(:handle(4, 1))),
      (2640, :kick(Vector(-1.0, -3.5))), (2970, :crawl(:handle(4, 1))),
      (3090, :kick(Vector(0.0, -6.0))), (3390, :crawl(:rung(8))), (3540, :crawl(:rung(15))),
      (4110, :crawl(:handle(2, 3))), (4800, :kick(Vector(4.0, 4.0))),
      (5130, :kick(Vector(1.5, 5.5))),
    ]
    :big_one => [
      (0, :crawl(:handle(0, 2))), (270, :kick(Vector(3.5, 1.0))), (1050, :crawl(:handle(4, 1))),
      (1350, :kick(Vector(-6.0, 0.0))), (1860, :kick(Vector(3.0, 5.0))), (2130, :crawl(:rung(62))),
      (2730, :crawl(:handle(5, 1))), (3030, :kick(Vector(2.0, -3.0))),
      (3270, :crawl(:handle(5, 1))), (3480, :kick(Vector(0.0, -6.0))),
      (3630, :kick(Vector(-3.0, -2.0))), (4290, :crawl(:handle(2, 1))),
      (4590, :kick(Vector(4.0, -4.0))), (4890, :crawl(:rung(36))), (5220, :crawl(:handle(3, 1))),
      (5520, :kick(Vector(-3.0, 1.5))), (5700, :crawl(:rung(36))), (6180, :crawl(:handle(3, 1))),
      (6480, :kick(Vector(-1.5, 5.5))), (6870, :crawl(:rung(4))),
    ]
  }
}
