// The result as plain text.
import unicode
import ./assessment { Assessment }
import ./tally
import ./wording

pub fn text(assessed: Assessment) -> Text {
  var rows: List<List<Text>> = [["Share", "Damage", "Cycles", "Maneuver"]]
  for account in tally.accounts(assessed.cycles) {
    rows.push([
      wording.share(account.total.damage, assessed.damage),
      wording.rounded(account.total.damage),
      wording.cycle_count(account.total.cycles),
      wording.owner(assessed.timeline, account.maneuvers),
    ])
  }

  sentences = [wording.life_used(assessed), wording.counts(assessed), wording.assumptions(assessed)]
  "{sentences.join("\n")}\n\n{unicode.format_table(rows, [:right, :right, :right])}"
}
