// The lowest and highest total for each ward, which is what an employer's form usually asks for.
import fields
import extra/data_table { Table, column }
import ../findings
import ../rules/entry { Scope, Ward }
import ../rules/history { History }
import ../rules/months { in_brief }

data Tally { kind: Text, lowest: Int, highest: Int }
pub Tally is fields.Fields

fn tallies_of(history: History) -> List<Tally> {
  wards =
    Ward.all.filter(ward => history.entries.any(entry => entry.may_count(Scope { wards: [ward] })))
  overall = [Scope {}, Scope { is_full_time: true }].map(scope => tally(history, scope))
  by_ward = wards.map(ward => tally(history, Scope { wards: [ward] }))
  (overall + by_ward.sorted_by(it => -it.lowest)).filter(it => it.highest > 0)
}

fn tally(history: History, scope: Scope) -> Tally {
  total = history.total(scope)
  Tally { kind: scope.label(), lowest: total.lowest, highest: total.highest }
}

pub view Experience() {
  live tallies = tallies_of(findings.story.history)
  live columns = [
    column("kind", "Practice"),
    column("lowest", "Lowest", numeric: true),
    column("highest", "Highest", numeric: true),
  ]
  live table = data_table.table(@tallies, it => it.kind, @columns)

  <section class="experience panel padded" aria-label="Experience">
    <h2>"Experience" <small>"The lowest is safe to claim"</small></h2>
    if @tallies.is_empty() {
      <p class="note">"No nursing job has dates yet."</p>
    } else {
      <Table table={@table} label="Totals" cards={false}>
        view cell(row, field) {
          match field {
            "lowest" => <strong>{in_brief(row.lowest)}</strong>
            "highest" => "{in_brief(row.highest)}"
            else => "{row.kind}"
          }
        }
      </Table>
    }
  </section>
}
