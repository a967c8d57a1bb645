// Draws the hydra in plain ASCII, with each fork's oldest branch on top. `names` is indexed by
// seat.
import unicode
import ./neck { Branch }
import ./voting { Ballots, Tally, oldest, oldest_head, tally, vote_of }

pub fn hydra(neck: Branch, names: [Text]) -> Text { draw(neck, names, none) }

// Shows each head's vote, and the count at each fork.
pub fn count(neck: Branch, names: [Text], ballots: Ballots) -> Text { draw(neck, names, ballots) }

fn draw(neck: Branch, names: [Text], ballots: Ballots?) -> Text {
  unicode.format_table(rows_for(neck, names, ballots, "", ""), []).trim_end()
}

// `joint` goes before the branch's own row, and `indent` before the rows under it.
fn rows_for(
  branch: Branch,
  names: [Text],
  ballots: Ballots?,
  joint: Str,
  indent: Str,
) -> List<List<Text>> {
  vote = ballots.map(cast => describe_vote(branch, cast)) else ""
  match branch {
    :head(head) => [["{joint}{label(branch)} {names[head.owner]}", vote]]
    :fork(_, branches) => {
      var rows: List<List<Text>> = [["{joint}{label(branch)}", vote]]
      for at, inner in branches.sorted_by(each => oldest_head(each)) {
        (corner, line) = if at == branches.size - 1 { ("`- ", "   ") } else { ("|- ", "|  ") }

        // allow(may-not-terminate): sorting only reorders this fork's own branches.
        rows.append(rows_for(inner, names, ballots, "{indent}{corner}", "{indent}{line}"))
      }

      rows
    }
  }
}

fn label(branch: Branch) -> Text {
  match branch {
    :head(head) => "h{head.number}"
    :fork(number, _) => "f{number}"
  }
}

fn describe_vote(branch: Branch, ballots: Ballots) -> Text {
  :fork(_, branches) = branch else return vote_of(branch, ballots).name
  Tally { for_a, for_b, winner } = tally(branches, ballots)
  tie = if for_a == for_b { ", tie goes to {label(branches[oldest(branches)])}" } else { "" }
  "{winner.name}  ({for_a} for a, {for_b} for b{tie})"
}
