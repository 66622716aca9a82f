// Words the line that tells the user what was made.
import ./grain { Mix }
import ./job { Outcome }

// A case is mostly bare if the larva covered less of the tube than this.
const bare_below_percent = 50

fn warnings(made: Outcome, named: [Mix]) -> List<Text> {
  if made.ran_out_of is some(symbol) {
    return ["{if named.is_empty() { "the heap" } else { "mix {symbol}" }} ran out before the mouth"]
  }

  var found = List<Text>()
  for mix in named {
    if not made.case.stones.any(stone => stone.grain.symbol == mix.symbol) {
      found.push("no grain of mix {mix.symbol} is in the case")
    }
  }

  if made.percent_built < bare_below_percent {
    found.push("over half of the tube is bare, since the grains that were left did not fit")
  }

  found
}

// `named` has the mixes of the design's chart, and is empty if there's no design.
pub fn text(made: Outcome, named: [Mix]) -> Text {
  counts = "{made.case.stones.size} cemented, {made.rejects.size} rejected"
  ending = warnings(made, named).map(warning => " ({warning})").join("")
  "{counts}, {made.case.percent_covered()}% of the tube covered{ending}"
}
