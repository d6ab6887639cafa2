// Materials, clashes and limits that the search's tests share.
import random
import ./budget { Limits }
import ./clash { Clash }
import ./material { Material }
import ./samples { a_clash, a_material }

pub const plenty = Limits { leads: 1_000_000, steps: 1_000_000 }

// These are stricter than the service's limits on purpose, since they allow no extra effort. So a
// test that uses them fails if an everyday search comes to need it.
pub const strict_limits = Limits { leads: 1_000_000, steps: 1_000 }

pub const everyday_shelf = [
  a_material(1, :cast, 10, 240),     // foam latex
  a_material(2, :cast, 0.8, 45),     // urethane resin
  a_material(3, :cast, 2, 120),      // wax
  a_material(4, :cast, -0.2, 90),    // dental stone
  a_material(5, :mold, 0.1, 960),    // platinum silicone
  a_material(6, :mold, 1, 480),      // tin silicone
  a_material(7, :mold, 3, 30),       // alginate
  a_material(8, :mold, -0.08, 600),  // plaster
]

pub const full_shelf: List<Material> = everyday_shelf[..] + [
  a_material(9, :cast, 0.6, 15),      // fast resin
  a_material(10, :cast, 1.5, 60),     // gelatin
  a_material(11, :cast, 0.3, 720),    // epoxy
  a_material(12, :cast, 4, 1440),     // slip latex
  a_material(13, :cast, -0.39, 75),   // gypsum cement
  a_material(14, :cast, 0.1, 240),    // silicone skin
  a_material(15, :cast, 1.2, 30),     // urethane foam
  a_material(16, :mold, 0.25, 20),    // lifecasting silicone
  a_material(17, :mold, 0.4, 25),     // putty
  a_material(18, :mold, 0.5, 1440),   // fiberglass
  a_material(19, :mold, 0.15, 1440),  // urethane rubber
  a_material(20, :mold, 0.05, 2880),  // epoxy
]

// Returns up to this many clashes, with no two the same. A few are with every material.
pub fn some_clashes(edit rng: random.Rng, materials: [Material], count: Size) -> List<Clash> {
  var clashes = List<Clash>()
  for _ in 0..4 * count {
    (parent, material) =
      (materials[rng.below(materials.size)], materials[rng.below(materials.size)])
    if clashes.size == count or material.makes == parent.makes { continue }
    clashes.push_unique(a_clash(if rng.below(20) == 0 { none } else { material }, from: parent))
  }

  clashes
}
