// The proof as a run of scenes, and where scrolling has got to in them.
import ./exchange { Exchange }

// A number is the position of the piece that the scene is about.
pub type Scene = opening | agree(Size) | compare(Size) | swap(Size) | conclusion

pub fn scenes_of(exchange: Exchange) -> List<Scene> {
  // The scenes lead from the reader's answer to the rule's, and never swap two pieces at once.
  claim result.size >= 2
    and result[0].settled(exchange) == 0
    and result[result.size - 1].settled(exchange) == exchange.greedy.size
  claim every at in 1..result.size {
    0 <= result[at].settled(exchange) - result[at - 1].settled(exchange) <= 1
  }

  // No piece changes while the caption says that there's nothing to swap, or the other way round.
  claim every scene in result { scene.is_true_of(exchange) }

  var scenes: List<Scene> = [:opening]
  for at, yours in exchange.yours {
    invariant scenes.size > 0
      and scenes[0] == :opening
      and scenes[scenes.size - 1].settled(exchange) == at

    if yours == exchange.greedy[at] {
      scenes.push(:agree(at))
    } else {
      scenes += [:compare(at), :swap(at)]
    }
  }

  scenes + [:conclusion]
}

spec fn Scene.is_true_of(self, exchange: Exchange) -> Bool {
  match self {
    :agree(at) => at < exchange.yours.size and exchange.yours[at] == exchange.greedy[at]
    :compare(at) | :swap(at) =>
      at < exchange.yours.size and exchange.yours[at] != exchange.greedy[at]
    :opening | :conclusion => true
  }
}

// How many of the reader's pieces have been settled by this scene.
pub fn Scene.settled(self, exchange: Exchange) -> Int {
  match self {
    :opening => 0
    :compare(at) => at
    :agree(at) | :swap(at) => at + 1
    :conclusion => exchange.yours.size
  }
}

// A swap slides two pieces down by one lane. The scene changes when they're halfway, so `slide`
// runs from 0 to 0.5 as a comparison ends, and from -0.5 to 0 as its swap begins.
pub data Frame { index: Int, scene: Scene, slide: F64 }

// Pieces stay still this close to a scene, so that a reader needn't stop at just the right pixel.
const rest = 0.25

// `position` is how far the page has been scrolled, counted in scenes.
pub fn frame_at(scenes: [Scene], position: F64) -> Frame {
  index = position.round().to_int_clamped(0, scenes.size - 1)
  past = position - F64(index)
  beyond_rest = match scenes[index] {
    :compare(_) => max(past - rest, 0.0)
    :swap(_) => min(past + rest, 0.0)
    else => 0.0
  }

  Frame { index, scene: scenes[index], slide: beyond_rest / (1.0 - 2.0 * rest) }
}
