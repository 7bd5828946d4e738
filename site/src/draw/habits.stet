// How each mineral looks, and the shape that its crystals take.
import shading { Rgb, srgb }
import ../minerals { Mineral }

// The color goes from `early` at the wall to `late` at the crystals' tips. `breadth` and `point`
// are the width of one crystal and the height of its tip. The rest run from 0 to 1: `roundness`
// turns sharp points into domes, `banding` brings out the lines of growth, and `luster` makes faces
// flash.
pub data Habit {
  early: Rgb,
  late: Rgb,
  breadth: F32,
  point: F32,
  roundness: F32 = 0,
  banding: F32 = 0.15,
  luster: F32 = 0.4,
}

pub table habit(mineral: Mineral) -> Habit {
  :quartz      => Habit { early: srgb(0xb4c0cc), late: srgb(0xfffdf6), breadth: 6.5, point: 4.5, luster: 0.3 }
  :carnelian   => Habit { early: srgb(0xc22f12), late: srgb(0xff8a48), breadth: 11, point: 3, roundness: 1, banding: 0.8, luster: 0.05 }
  :azurite     => Habit { early: srgb(0x1636c0), late: srgb(0x4584ff), breadth: 4, point: 4, luster: 0.6 }
  :pyrite      => Habit { early: srgb(0xbf9424), late: srgb(0xf6d860), breadth: 8, point: 3.5, banding: 0, luster: 1 }
  :malachite   => Habit { early: srgb(0x0f8040), late: srgb(0x5ad070), breadth: 9, point: 3.5, roundness: 1, banding: 1, luster: 0.05 }
  :calcite     => Habit { early: srgb(0xec7c9c), late: srgb(0xffbcc8), breadth: 10, point: 5, banding: 0.35, luster: 0.3 }
  :amethyst    => Habit { early: srgb(0xcba4ee), late: srgb(0x8230d0), breadth: 7.5, point: 5.5, banding: 0.3, luster: 0.5 }
  :chrysocolla => Habit { early: srgb(0x12a4b8), late: srgb(0x7cf0ec), breadth: 2.2, point: 1.8, roundness: 0.7, banding: 0.35 }
}
