// The statement's list of the changes that the client has agreed to.
import fields
import extra/data_table { column }
import ../../src/proposal_record { ShownProposal }
import ./proposal_list { Author }
import ./words { change_summary, full_date, full_moment }

data AgreedChange {
  number: Int,
  terms: Text,
  days_off: Text,
  reason: Text,
  proposed: Text,
  agreed_by: Text,
  agreed_on: Text,
}

AgreedChange is fields.Fields

fn agreed_change(proposal: ShownProposal) -> AgreedChange? {
  :decided(:agree, _, by) = proposal.outcome else return none
  AgreedChange {
    number: proposal.number,
    terms: change_summary(proposal.terms),
    days_off: proposal.terms.days_off.map(full_date).join("; "),
    reason: proposal.reason,
    proposed: "{proposal.proposed.author} on {full_moment(proposal.proposed.at)}",
    agreed_by: by.author,
    agreed_on: full_moment(by.at),
  }
}

// `addresses` are those of whoever agreed, by the proposal's number.
pub view AgreedChanges(proposals: [ShownProposal], addresses: Map<Int, Text>) {
  live changes = proposals.filter_map(agreed_change)
  live columns = [
    column("terms", "Change", sortable: false, cell_class: "wrap"),
    column("days_off", "Days off", sortable: false, cell_class: "wrap"),
    column("reason", "Reason", sortable: false, cell_class: "wrap"),
    column("proposed", "Proposed by", sortable: false, cell_class: "wrap"),
    column("agreed_by", "Agreed by", sortable: false, cell_class: "wrap"),
  ]
  live table = data_table.table(@changes, it => "{it.number}", @columns, is_paged: false)

  if not @changes.is_empty() {
    <div id="changes" class="stack" style.margin-top="2.5rem">
      <h2>"Agreed changes"</h2>
      <data_table.Table table={@table} class="statement" label="Agreed changes">
        // Every row is drawn, and not just those in view, since their heights vary so much.
        view body() {
          for index, row in @table.page key row.id {
            <data_table.TableRow table={@table} index={index} row={row}>
              view cell(change, field) {
                if field == "agreed_by" {
                  <Author name={change.agreed_by} address={addresses.get(change.number)}/>
                  " on {change.agreed_on}"
                } else {
                  "{@table.cell_text(change, field)}"
                }
              }
            </data_table.TableRow>
          }
        }
      </data_table.Table>
    </div>
  }
}
