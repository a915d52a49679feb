// The proof's stage, which stays in place while the page scrolls through its scenes.
import icons { Icon }
import page
import ../core/exchange { Exchange, begin }
import ../core/scenes { frame_at, scenes_of }
import ../work
import ./argument { caption_for }
import ./swap_figure { SwapFigure }
import ./travel { show_scene }

pub view Proof() {
  if work.answer.intervals.is_empty() {
    <p class="prose">"There's nothing to swap on an empty board. Draw some intervals above."</p>
  } else if begin(work.answer) is some(exchange) {
    <p class="prose">"Keep scrolling, and watch your answer turn into the rule's."</p>
    <Stage exchange={exchange} label="Your answer"/>
  } else if begin(work.answer.stand_in()) is some(exchange) {
    <p class="prose">
      "The proof starts from a best answer, so the coach has lent you one. "
      <a href="#choosing">"Pick your own"</a>
      ", or keep scrolling to watch this one turn into the rule's."
    </p>
    <Stage exchange={exchange} label="Your borrowed answer"/>
  }
}

view Stage(exchange: Exchange, label: Str) {
  var position = 0.0
  live scenes = scenes_of(exchange)
  live frame = frame_at(@scenes, @position)
  live caption = caption_for(exchange, @frame.scene)

  task follow_scrolling {
    loop {
      await Window.wait_for(["scroll", "resize"])
      if page.rect("#scene-0") is some(first) { @position = -first.y / max(first.height, 1.0) }
    }
  }

  // The buttons only scroll, so the scene always agrees with the scroll bar.
  fn step(scenes: Int) { show_scene(@frame.index + scenes) }

  <div class="scroller" style.--scenes={@scenes.size}>
    <div class="stops">
      for index in 0..@scenes.size { <div id="scene-{index}"></div> }
    </div>
    <div class="leaf stage" style.--progress={(@position / F64(@scenes.size - 1)).clamp(0.0, 1.0)}>
      <SwapFigure exchange={exchange} frame={@frame} label={label}/>
      <div class="argument" role="status">
        <h3>{@caption.title}</h3>
        <p class="prose">
          {@caption.body}
          if @frame.scene is :conclusion {
            " " <abbr lang="pl">"c.n.d."</abbr> " "
            <span class="note">
              "(" <i lang="pl">"co należało dowieść"</i> ", the Polish Q.E.D.)"
            </span>
          }
        </p>
      </div>
      <div class="stepper">
        <button
          class="icon"
          aria-label="Previous step"
          disabled={@frame.scene is :opening}
          on.click={step(-1)}
        >
          <Icon name={icons.arrow_up}/>
        </button>
        <span class="note">"Step {@frame.index + 1} of {@scenes.size}"</span>
        <button
          class="icon"
          aria-label="Next step"
          disabled={@frame.scene is :conclusion}
          on.click={step(1)}
        >
          <Icon name={icons.arrow_down}/>
        </button>
      </div>
    </div>
  </div>
}
