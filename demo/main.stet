// Runs a phone through each kind of interruption on the simulated network, and prints what it cost.
import unicode
import ../network { Action, Event, Scenario }

type Story { title: Text, scenario: Scenario }

// The script's times are in milliseconds.
fn scenario_of(script: [(Int, Action)]) -> Scenario {
  Scenario { events: script.map(((ms, action)) => Event { at: ms * 1ms, action }) }
}

fn story(title: Str, script: [(Int, Action)]) -> Story {
  Story { title, scenario: scenario_of(script) }
}

fn stories() -> List<Story> {
  // The backlog crosses at one packet a millisecond, so its tail misses the timeout.
  slow_link = Scenario {
    ..scenario_of([(100, :sleep), (500, :wake), (500, :move_to(1))]),
    forwarded_packets_per_ms: 1,
  }

  [
    story("A nap", [(100, :sleep), (300, :wake)]),
    story("A move", [(100, :move_to(1))]),
    story("A lost end marker", [(0, :lose_marker(:forwarded)), (100, :move_to(1))]),
    story("A canceled move", [(100, :move_to(1)), (120, :cancel_move)]),
    story("A second move during the first", [(100, :move_to(1)), (135, :move_to(2))]),
    Story { title: "A long backlog on a slow link", scenario: slow_link },
    story("An unreachable phone", [(100, :sleep)]),
  ]
}

fn main() {
  var rows: List<List<Text>> = [["", "sent", "received", "lost", "interruptions"]]
  for each_story in stories() {
    report = network.run(each_story.scenario)
    gaps = report.interruptions.map(gap => {
      "{gap.length}{if gap.has_ended { "" } else { "+" }} ({gap.cause.name.replace("_", " ")})"
    })

    lost = report.lost_at_towers()
    rows.push([each_story.title, "{report.sent}", "{report.received}", "{lost}", gaps.join(", ")])
  }

  Console.print(unicode.format_table(rows, [:left, :right, :right, :right]).trim_end())
}
