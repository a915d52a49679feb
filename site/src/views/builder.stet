// Where the reader chooses a rule's preferences, and puts them in order.
import icons { Icon }
import extra/sortable { Move, Sortable }
import widgets/menus
import ../core/greedy { max_preferences }
import ../core/own_rule { OwnRule, build }
import ../core/preference { Preference }

const ordinals: List<Text> = ["First", "Second", "Third"]

data Row { id: Int, at: Size, preference: Preference }

pub view Builder(own: OwnRule, on.change: OwnRule) {
  // A row has the same id when it's moved or its preference is changed, and so keeps the focus.
  var ids = List.filled_by(max_preferences, id => id)
  live preferences = own.rule.preferences
  live rows =
    List.filled_by(@preferences.size, at => Row { id: @ids[at], at, preference: @preferences[at] })

  fn choose(at: Size, preference: Preference) {
    if own.choosing(at, preference) is some(changed) { on.change(changed) }
  }

  fn add(preference: Preference) {
    at = @preferences.size
    choose(at, preference)
    Window.focus("preference-{at}")
  }

  fn arrange(rows: [Row]) {
    changed = build(own.goal, rows.map(row => row.preference)) else return
    shown = rows.map(row => row.id)
    @ids = shown + @ids.filter(id => not shown.has(id))
    on.change(changed)
  }

  fn move(moved: Move<Int>) {
    var reordered = copy @rows
    moved.apply(edit reordered, row => row.id)
    arrange(reordered)
  }

  fn remove(at: Size) {
    arrange(@rows.filter(row => row.at != at))
    Window.focus("preference-{max(at - 1, 0)}")
  }

  <div class="builder">
    <Sortable
      class="preferences"
      items={@rows}
      id={row => row.id}
      name={row => row.preference.label}
      label="Your rule's preferences"
      flow={:across}
      by_handle_only={true}
      on.move={move(value)}
    >
      view row(row) {
        <div class="preference">
          <span aria-hidden="true">
            if row.at == 0 { "Take" } else { "then" }
          </span>
          <select
            id="preference-{row.at}"
            aria-label="{ordinals[row.at]} preference"
            value={row.preference}
            on.change={choose(row.at, value)}
          >
            for choice in own.choices(row.at) {
              <option value={choice.name}>{choice.label}</option>
            }
          </select>
          if @rows.size > 1 {
            <button
              class="ghost icon"
              aria-label="Remove {row.preference.label}"
              on.click={remove(row.at)}
            >
              <Icon name={icons.x}/>
            </button>
          }
        </div>
      }
    </Sortable>
    if @rows.size < max_preferences {
      <menus.Menu>
        view label() { <Icon name={icons.plus}/>"Add a preference" }
        for choice in own.choices(@rows.size) {
          <menus.MenuItem on.click={add(choice)}>{choice.label}</menus.MenuItem>
        }
      </menus.Menu>
    }
    <p class="note">
      "A later preference only settles the ties of those before it. Overlaps are counted among the intervals that are left."
    </p>
  </div>
}
