// What the page's dialogs share: a heading and a Close button on top, and controls at the bottom.
import icons { Icon }
import widgets/dialog

pub view DialogFrame(
  heading: view(),
  children: view(),
  controls: view(),
  on.close,
  ...dialog.Dialog,
) {
  <dialog.Dialog class="frame" on.close={on.close()} ...>
    <div class="top">
      <h2>heading()</h2>
      <button class="ghost icon" aria-label="Close" on.click={on.close()}>
        <Icon name={icons.x}/>
      </button>
    </div>
    children()
    <div class="bottom">controls()</div>
  </dialog.Dialog>
}
