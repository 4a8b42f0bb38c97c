// How the shift went, beside how it would have gone with other standby moves.
import fields
import extra/data_table { column }
import ../rules/findings { Score }
import ../words

data Line { policy: Text, average: Text, lowest: Text, timely: Text, moves: Int, breaks_lost: Int }
Line is fields.Fields

fn line_of(score: Score) -> Line {
  Line {
    policy: score.policy.title,
    average: words.percent(score.average),
    lowest: words.percent(score.lowest),
    timely: "{score.timely} of {score.judged}",
    moves: score.moves,
    breaks_lost: score.breaks_lost,
  }
}

const columns: List<data_table.Column> = [
  column("policy", "Same calls, with", sortable: false),
  column("average", "Average cover", sortable: false, numeric: true),
  column("lowest", "Lowest", sortable: false, numeric: true),
  column("timely", "Reached in 8 min", sortable: false, numeric: true),
  column("moves", "Crews moved", sortable: false, numeric: true),
  column("breaks_lost", "Breaks lost", sortable: false, numeric: true),
]

pub view Scores(scores: [Score]) {
  live table = data_table.table(scores.map(line_of), line => line.policy, columns)

  <section class="scores"><data_table.Table table={@table} label="Scores"/></section>
}
