import ./answer { Answer }
import ./exchange { begin }
import ./interval { lettered }

const script: List<Scene> = [:opening, :agree(0), :compare(1), :swap(1), :conclusion]

test "a piece that's already the greedy one isn't swapped" {
  exchange =
    begin(Answer(lettered([(0, 1), (1, 2), (1, 3)]), [0, 2])) else panic("it's a best answer")
  expect scenes_of(exchange) == script
  expect script.map(scene => scene.settled(exchange)) == [0, 1, 1, 2, 2]
}

test "pieces only slide between a comparison and its swap" {
  slides = [1.625, 2.0, 2.25, 2.375, 2.625, 2.75, 3.375].map(at => frame_at(script, at).slide)
  expect slides == [0.0, 0.0, 0.0, 0.25, -0.25, 0.0, 0.0]
}

expect frame_at(script, -30.0).scene == :opening and frame_at(script, 30.0).scene == :conclusion
