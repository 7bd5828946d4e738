// How each mineral looks, and the shape that its crystals take.
import shading { Rgb, srgb }
import ../minerals { Mineral }

// The color goes from `early` at the wall to `late` at the crystals' tips. `breadth` and `point`
// are the width of one crystal and the height of its tip. The rest run from 0 to 1: `roundness`
// turns sharp points into domes, `banding` brings out the lines of growth, and `luster` makes faces
// flash.
pub data Habit {
  early: Rgb,
  late: Rgb,
  breadth: F32,
  point: F32,
  roundness: F32 = 0,
  banding: F32 = 0.15,
  luster: F32 = 0.4,
}

pub table habit(mineral: Mineral) -> Habit {
  :quartz      => Habit { early: srgb(0x9fabb6), late: srgb(0xfffdf6), breadth: 6.5, point: 4.5, luster: 0.3 }
  :carnelian   => Habit { early: srgb(0xa42c16), late: srgb(0xf0905a), breadth: 11, point: 3, roundness: 1, banding: 0.8, luster: 0.05 }
  :azurite     => Habit { early: srgb(0x172f96), late: srgb(0x4a82e4), breadth: 4, point: 4, luster: 0.6 }
  :pyrite      => Habit { early: srgb(0xa88a38), late: srgb(0xe6cd74), breadth: 8, point: 3.5, banding: 0, luster: 1 }
  :malachite   => Habit { early: srgb(0x0d6440), late: srgb(0x62bd7c), breadth: 9, point: 3.5, roundness: 1, banding: 1, luster: 0.05 }
  :calcite     => Habit { early: srgb(0xd4748a), late: srgb(0xfac8c8), breadth: 10, point: 5, banding: 0.35, luster: 0.3 }
  :amethyst    => Habit { early: srgb(0xc4aadc), late: srgb(0x7036ae), breadth: 7.5, point: 5.5, banding: 0.3, luster: 0.5 }
  :chrysocolla => Habit { early: srgb(0x148ea4), late: srgb(0x84e2de), breadth: 2.2, point: 1.8, roundness: 0.7, banding: 0.35 }
}
