// A cell's description, which both the package and the plain version can be given.

import armclear { Arm, Cell, Pair, Part, Point }
import /core/layouts { Layout }
import /demo/station

pub data Scene { first: Arm, second: Arm, fixtures: List<Part> = [], exempt: List<Pair> = [] }

pub fn Scene.cell(self) -> Cell { Cell(@first, @second, @fixtures, @exempt) }

pub fn Scene.layout(self) -> Layout { Layout(@first, @second, @fixtures, @exempt) }

// The demo's six-axis arms.
pub fn station_scene() -> Scene {
  Scene {
    first: station.left(),
    second: station.right(),
    fixtures: station.fixtures(),
    exempt: station.exempt(),
  }
}

// The same scene, somewhere else in the factory.
pub fn moved(take scene: Scene, by: Point) -> Scene {
  scene.first.base.position += by
  scene.second.base.position += by
  for edit fixture in scene.fixtures {
    fixture.capsule.start += by
    fixture.capsule.end += by
  }

  scene
}
