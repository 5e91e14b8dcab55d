// Every member in a table, to search for one or to sort by who had it worst.
import fields { Fields }
import extra/data_table { DataTable, column }
import ../rules/clock { day }
import ../rules/diary
import ../rules/report { Report }
import ../state/run
import ../state/selection
import ./calendar { Strip }

pub data MemberRow {
  index: Size,
  name: Text,
  outcome: Text,
  sent: Int,
  delayed: Int,
  dropped: Int,
  silent_days: Int,
}

pub MemberRow is Fields

fn row_for(report: Report, index: Size) -> MemberRow {
  mailbox = report.stories[index].mailbox
  MemberRow {
    index,
    name: report.stories[index].member.name,
    outcome: report.verdicts[index].mood.label,
    sent: mailbox.sent.size,
    delayed: mailbox.sent.count(message => message.is_late()),
    dropped: mailbox.dropped.size,
    silent_days: report.verdicts[index].silence.hours() / day,
  }
}

pub view MemberTable() {
  live columns = [
    column("name", "Member"),
    column("days", "Day by day", sortable: false, has_data: false),
    column("outcome", "Outcome", filter: true),
    column("sent", "Sent", numeric: true),
    column("delayed", "Delayed", numeric: true),
    column("dropped", "Dropped", numeric: true),
    column("silent_days", "Silence", numeric: true),
  ]
  live rows = List.filled_by(run.report.stories.size, index => row_for(run.report, index))
  live table = data_table.table(@rows, row => "{row.index}", @columns, default_sort: "-sent")

  <div class="members">
    <p class="hint">
      "A tall mark is a message, and a dash is a workout. Red marks pestering, and blue marks being "
      "forgotten. Silence is the longest time with no workout and no message."
    </p>
    <DataTable table={@table} label="Members">
      view cell(row, field) {
        match field {
          "name" => {
            <button
              class="link row-link"
              aria-current={selection.member == row.index}
              on.click={selection.open_inbox(row.index)}
            >
              {row.name}
            </button>
          }
          "days" => <Strip
            days={diary.days(run.report.stories[row.index], run.report.verdicts[row.index])}
          />
          "silent_days" => <span>"{row.silent_days.with_noun("day", "days")}"</span>
          else => <span>"{@table.cell_text(row, field)}"</span>
        }
      }
    </DataTable>
  </div>
}
