// The flesh on each bone. A corner is so many centimeters along the bone, and so many toward her
// front.
pub type Contour = List<(F64, F64)>

pub const thigh: Contour = [
  (-7.0, 5.0), (2.0, 8.2), (16.0, 8.4), (35.6, 4.4), (44.4, 4.4), (44.4, -4.4), (35.6, -4.4),
  (16.0, -7.4), (2.0, -9.4), (-7.0, -5.0),
]

pub const shin: Contour = [
  (-4.4, 4.4), (4.4, 4.4), (12.0, 3.4), (36.4, 2.6), (41.6, 2.6), (41.6, -2.6), (36.4, -2.6),
  (28.0, -2.8), (13.0, -6.6), (4.4, -4.4), (-4.4, -4.4),
]

pub const pointed_foot: Contour = [
  (-2.6, 2.6), (2.6, 2.6), (8.0, 3.4), (15.0, 1.8), (19.6, -1.0), (15.0, -2.4), (8.0, -1.2),
  (3.6, -5.0), (0.6, -2.6), (-2.6, -2.6),
]

pub const flat_foot: Contour = [
  (-3.0, 3.0), (3.0, 3.0), (9.0, 1.8), (18.5, 1.6), (18.8, -0.8), (14.0, -2.2), (0.0, -6.2),
  (-4.6, -7.6), (-3.2, -2.0),
]

// With its heel raised, that foot has the same toes and sole. It starts and ends on the shin.
pub const raised_instep: Contour = [(35.0, 2.0)]
pub const raised_foot: Contour = flat_foot[1..7].list() + [(-3.0, -3.0)]
pub const raised_tendon: Contour = [(30.0, -2.6)]

pub const upper_arm: Contour = [
  (-5.0, 3.0), (1.0, 5.0), (12.0, 3.8), (24.0, 3.0), (30.0, 3.0), (30.0, -3.0), (24.0, -3.0),
  (12.0, -4.0), (1.0, -5.0), (-5.0, -3.0),
]

pub const forearm: Contour = [
  (-3.0, 3.0), (3.0, 3.0), (7.0, 3.4), (22.5, 1.9), (22.5, 1.9), (22.5, -1.9), (22.5, -1.9),
  (7.0, -3.3), (3.0, -3.0), (-3.0, -3.0),
]

pub const hand: Contour = [
  (-2.5, 1.9), (3.0, 2.2), (9.0, 5.0), (6.5, 1.8), (16.5, 1.2), (16.5, -1.0), (6.0, -2.2),
  (-2.5, -2.1),
]

pub const neck: Contour = [
  (-4.0, 4.5), (5.0, 3.4), (16.0, 4.0), (16.0, -4.5), (6.0, -3.6), (-4.0, -5.5),
]

pub const face: Contour = [
  (28.5, 0.0), (26.5, 8.6), (19.0, 9.4), (18.0, 9.2), (14.8, 11.4), (14.0, 9.4), (11.5, 9.6),
  (7.4, 9.0), (8.6, 3.0), (13.0, -4.0), (22.0, -8.0),
]

pub const hair: Contour = [
  (30.4, 1.0), (28.0, 8.0), (24.0, 9.4), (24.0, 9.4), (23.0, 3.5), (17.5, 1.0), (18.0, -2.0),
  (11.0, -3.6), (13.0, -8.0), (20.0, -10.6), (28.0, -7.6),
]

pub const bun: Contour = [(34.0, -5.6), (24.6, -5.6), (24.6, -15.0), (34.0, -15.0)]
pub const ribbon: Contour = [(31.0, -4.4), (29.6, -3.4), (22.4, -10.4), (24.0, -11.8)]
pub const eye: Contour = [(19.7, 7.3), (17.5, 7.3), (17.5, 5.8), (19.7, 5.8)]
pub const cheek: Contour = [(16.0, 6.6), (12.6, 6.6), (12.6, 2.8), (16.0, 2.8)]

// Her leotard is one shape over three bones. It goes up her front, and comes down her back.
pub const pelvis_front: Contour = [(-9.5, -1.0), (-2.0, 4.0), (3.0, 9.0), (12.0, 7.8)]
pub const belly_front: Contour = [(5.0, 7.2), (13.0, 8.6)]

pub const chest_around: Contour = [
  (7.0, 12.4), (14.0, 8.4), (20.0, 4.6), (20.0, 4.6), (20.4, 0.0), (22.4, -4.2), (22.4, -4.2),
  (16.0, -8.8), (4.0, -8.4),
]

pub const belly_back: Contour = [(4.0, -6.0)]
pub const pelvis_back: Contour = [(11.0, -7.4), (2.0, -12.0), (-7.5, -9.0)]

pub const sash: Contour = [
  (0.4, 7.4), (0.4, 7.4), (3.6, 7.4), (3.6, 7.4), (4.6, -6.5), (4.6, -6.5), (1.4, -6.6),
  (1.4, -6.6),
]
