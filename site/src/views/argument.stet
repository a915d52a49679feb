// What the proof says in each scene, about the reader's own intervals.
import ../core/exchange { Exchange }
import ../core/scenes { Scene }
import ./words { listed }

pub data Caption { title: Text, body: Text }

pub fn caption_for(exchange: Exchange, scene: Scene) -> Caption {
  match scene {
    :opening => Caption {
      title: "Start from any best answer.",
      body: "This one is {listed(exchange.yours)}. We'll make it agree with the rule from left to right, without ever losing an interval or making an overlap.",
    }
    :agree(at) => Caption {
      title: "Both take {exchange.yours[at].name()}.",
      body: "There's nothing to swap here, so move on.",
    }
    :compare(at) => comparison(exchange, at)
    :swap(at) => swap(exchange, at)
    :conclusion => Caption {
      title: "A best answer has become the rule's.",
      body: "No piece can be left over, since the rule only stops when nothing fits. We never used anything special about this board, so earliest finish first is always best.",
    }
  }
}

fn comparison(exchange: Exchange, at: Int) -> Caption {
  (greedy, yours) = (exchange.greedy[at], exchange.yours[at])
  ends = if greedy.end == yours.end {
    "Both end at {yours.end}."
  } else {
    "{greedy.name()} ends at {greedy.end}, and {yours.name()} at {yours.end}."
  }

  Caption {
    title: "The rule's {greedy.name()} ends no later than your {yours.name()}.",
    body: "{ends} That isn't luck. The rule was free to take {yours.name()} too, and it takes whatever finishes first.",
  }
}

fn swap(exchange: Exchange, at: Int) -> Caption {
  (greedy, yours) = (exchange.greedy[at], exchange.yours[at])
  behind = if at == 0 {
    "Nothing comes before it."
  } else {
    "The rule chose it to fit after {exchange.greedy[at - 1].name()}."
  }

  ahead = match exchange.yours.get(at + 1) {
    some(next) =>
      "It ends at {greedy.end}, so it can't run into {next.name()}, which starts at {next.start}."
    none => "Nothing comes after it."
  }

  Caption {
    title: "So put {greedy.name()} in place of {yours.name()}.",
    body: "{behind} {ahead} That's still {exchange.after(at + 1).size.with_noun("interval", "intervals")}, with no overlap.",
  }
}
