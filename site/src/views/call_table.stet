// A sheet's calls, with a row for each batch and a column for each member.
import fields
import extra/data_table { column }
import ../rules/member { Member }
import ../rules/sheet { Call, Sheet }
import ../words/verdict_words { headline, tone }

data Row { batch: Int }
Row is fields.Fields

fn field_of(member: Member) -> Text { "member-{member.id}" }

// `viewer` is the member whose turn it is.
pub view CallTable(sheet: Sheet, members: [Member], viewer: Member) {
  live columns = [column("batch", "Batch", sortable: false, width: 80)]
    + members.map(member => column(field_of(member), member.name, has_data: false))
  live rows = List.filled_by(sheet.batch_count(), at => Row { batch: at + 1 })
  live table = data_table.table(@rows, row => "{row.batch}", @columns)

  if sheet.answered(viewer.id) < sheet.batch_count() {
    <small class="muted">"A batch's calls are hidden until {viewer.name} has answered it."</small>
  }
  <data_table.Table table={@table} label="Calls on {sheet.contents.name}" class="pin-first">
    view cell(row, field) {
      if members.first_where(member => field_of(member) == field) is some(member) {
        match sheet.call_seen_by(viewer.id, member.id, row.batch) {
          :hidden => <span class="muted" role="img" aria-label="Hidden">"–"</span>
          :unanswered => <span class="muted">"Not answered"</span>
          :answered(call) => <CallBadge call={call}/>
        }
      } else {
        <span><span class="narrow-only">"Batch "</span>"{row.batch}"</span>
      }
    }
  </data_table.Table>

  // Rows that come a few at a time can make more batches than a page holds.
  if @table.page_count > 1 {
    <data_table.Footer table={@table} label="Pages of calls on {sheet.contents.name}"/>
  }
}

view CallBadge(call: Call) {
  <span>
    <span class="badge {tone(call.verdict)}">{headline(call.verdict)}</span>
    " "
    <small class="point muted">
      if call.verdict is :cleared | :missed(_) { "ran to" } else { "stopped at" }
      " point {call.point}"
    </small>
  </span>
}
