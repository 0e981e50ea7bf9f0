// A tank that a teacher has prepared, which is all that a link holds.
import unicode
import ../rules/limits { could_gather }
import ../rules/tank { Tank }
import ./jars { Jar, could_stand }
import ./taps { Tap, could_hang }
import ./world { World }

pub const longest_question = 200

pub data Lesson {
  tank: Tank,
  taps: List<Tap>,
  jars: List<Jar>,
  are_taps_open: Bool,
  question: Text,
  is_puzzle: Bool,
}

pub fn Lesson.of(world: World, question: Str, is_puzzle: Bool) -> Lesson {
  claim result.tank == world.tank and result.taps == world.taps and result.jars == world.jars
  claim result.are_taps_open == world.are_taps_open
  claim result.question == question and result.is_puzzle == is_puzzle

  Lesson {
    tank: world.tank,
    taps: world.taps,
    jars: world.jars,
    are_taps_open: world.are_taps_open,
    question,
    is_puzzle,
  }
}

// Every new world has the same dice, so all who start from a lesson see it go the same way.
pub fn Lesson.start(self) -> World {
  claim result.tank == @tank and result.taps == @taps and result.jars == @jars
  claim result.are_taps_open == (@are_taps_open and not @is_puzzle) and not result.is_solved

  var world = World()
  (world.tank, world.taps, world.jars) = (@tank, @taps, @jars)
  world.are_taps_open = @are_taps_open and not @is_puzzle
  world
}

// An emoji, or a letter with its accents, is one character.
pub fn length_of(question: Str) -> Int { unicode.grapheme_count(question) }

// Whether it has only what the page could have made.
pub fn Lesson.is_within_limits(self) -> Bool {
  claim if result { @taps.size <= 12 and not (@is_puzzle and @jars.is_empty()) }
  claim if result {
    every later in 0..@jars.size {
      every earlier in 0..later { @jars[earlier].is_apart_from(@jars[later]) }
    }
  }

  length_of(@question) <= longest_question
    and not (@is_puzzle and @jars.is_empty())
    and @tank.numbers.all(could_gather)
    and could_hang(@taps)
    and could_stand(@jars)
}
