// The three lanes of the proof. A swap moves one piece into the middle lane, and one out of it.
import ../core/exchange { Exchange }
import ../core/interval { Interval }
import ../core/scenes { Frame }
import ./timeline { Axis, Bar, LaneFrame, Timeline, Tone }

pub view SwapFigure(exchange: Exchange, frame: Frame, label: Str) {
  live settled = frame.scene.settled(exchange)
  live current = exchange.after(@settled)
  live active: Int? = match frame.scene {
    :compare(at) | :swap(at) | :agree(at) => at
    else => none
  }

  <figure class="swaps" style.--slide={frame.slide}>
    <Timeline>
      <div class="marks">
        if @active is some(at) {
          <div
            class="span slack"
            style.--start={exchange.greedy[at].end}
            style.--end={exchange.yours[at].end}
          ></div>
        }
      </div>
      <Axis/>
      <LaneFrame label="Earliest finish first" tone={:rule} total={exchange.greedy.size}>
        for piece in exchange.greedy { <Piece interval={piece} tone={:rule}/> }
        if frame.scene is :compare(at) and frame.slide > 0.0 {
          <Piece interval={exchange.greedy[at]} tone={:rule} is_sliding={true}/>
        }
      </LaneFrame>
      <LaneFrame label={label} tone={:yours} total={@current.size}>
        for at, piece in @current {
          <Piece
            interval={piece}
            tone={if at < @settled { :rule } else { :yours }}
            is_sliding={@active == at}
          />
        }
      </LaneFrame>
      <LaneFrame label="Swapped out" tone={:idle} total={none}>
        for at, piece in exchange.yours {
          if piece != @current[at] {
            <Piece interval={piece} tone={:yours} is_sliding={@active == at} is_spent={true}/>
          }
        }
      </LaneFrame>
    </Timeline>
  </figure>
}

view Piece(interval: Interval, tone: Tone, is_sliding: Bool = false, is_spent: Bool = false) {
  <Bar interval={interval} tone={tone} class.sliding={is_sliding} class.spent={is_spent}/>
}
