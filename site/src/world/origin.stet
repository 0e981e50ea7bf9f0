// Where a tank came from, which is what it goes back to when it's started again.
import ./lesson { Lesson }
import ./scenes { Scene }
import ./world { World }

pub type Origin = built_in(Scene) | shared(Lesson)

// Only the surprise depends on the seed.
pub fn Origin.build(self, seed: Int = 0) -> World {
  match self {
    :built_in(scene) => scene.build(seed: seed)
    :shared(lesson) => lesson.start()
  }
}

pub fn Origin.scene(self) -> Scene? {
  if self is :built_in(scene) { scene } else { none }
}

pub fn Origin.is_puzzle(self) -> Bool {
  match self {
    :built_in(scene) => scene.is_puzzle
    :shared(lesson) => lesson.is_puzzle
  }
}

// The text above the tank.
pub fn Origin.question(self) -> Text {
  match self {
    :built_in(scene) => scenes.about(scene)
    :shared(lesson) => lesson.question
  }
}
