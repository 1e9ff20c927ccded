// The survey's six checks, and what they come to.
import fields
import extra/data_table
import ../lab
import ../lesson/wording
import ../physics/survey { Check, passes }

data Finding { check: Text, figure: Text, least: Text, is_passed: Bool }
Finding is fields.Fields

fn finding_for(check: Check) -> Finding {
  Finding {
    check: check.label,
    figure: wording.figure(lab.survey?.figure(check), check.measure),
    least: wording.figure(check.least, check.measure),
    is_passed: check.is_passed_by(lab.survey),
  }
}

pub view Checks() {
  live columns = [
    data_table.column("check", "Check", sortable: false),
    data_table.column("figure", "Figure", sortable: false, numeric: true),
    data_table.column("least", "Least", sortable: false, numeric: true),
    data_table.column("is_passed", "Result", sortable: false),
  ]
  live findings = Check.all.map(finding_for)
  live table = data_table.table(@findings, finding => finding.check, @columns)

  <data_table.Table table={@table} label="The survey" cards={false} class="checks">
    view cell(finding, field) {
      if field == "is_passed" {
        <b class.passed={finding.is_passed}>
          if finding.is_passed { "Pass" } else { "Fail" }
        </b>
      } else {
        "{@table.cell_text(finding, field)}"
      }
    }
  </data_table.Table>
  <p id="summing-up" role="status" class.passed={passes(lab.survey)}>
    {wording.summing_up(lab.survey)}
  </p>
  <small>
    "Only the curve up to the flooding angle counts. No water comes aboard in this model, so a "
    "ship with a vent under water weighs the same, and rolls as before."
  </small>
}
