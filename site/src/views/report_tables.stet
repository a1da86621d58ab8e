import fields
import extra/data_table { column }
import ../rules/habits { Entry, record_of }
import ../rules/rule { Rule, tenths }
import ../rules/sketch { chart_length }
import ../words/habit_words { lateness_text }
import ../words/rule_words { definition, title }
import ../words/sheet_words { source_text }
import ../words/verdict_words { headline, tone }
import ./sparkline { Sparkline }

data RuleRow {
  title: Text,
  definition: Text,
  signals: Int,
  in_time: Int,
  lateness: Int?,
  false_alarms: Int,
}

RuleRow is fields.Fields

fn rule_row(rule: Rule, log: [Entry]) -> RuleRow {
  record = record_of(rule, log)
  RuleRow {
    title: title(rule),
    definition: definition(rule),
    signals: record.signals,
    in_time: record.in_time,
    lateness: record.mean_lateness,
    false_alarms: record.false_alarms,
  }
}

pub view RuleTable(rules: [Rule], log: [Entry]) {
  live columns = [
    column("title", "Rule", cell_class: "wrap"),
    column("signals", "Signals"),
    column("in_time", "Caught in time"),
    column("lateness", "Average points late"),
    column("false_alarms", "False alarms"),
  ]
  live table =
    data_table.table(rules.map(rule => rule_row(rule, log)), row => row.definition, @columns)

  <data_table.Table table={@table} label="Results by rule" class="by-rule">
    view cell(row, field) {
      match field {
        "title" => <span><b>{row.title}</b>" "<span class="muted">{row.definition}</span></span>
        "lateness" => "{lateness_text(row.lateness)}"
        else => "{@table.cell_text(row, field)}"
      }
    }
  </data_table.Table>
}

data LogRow { number: Int, source: Text, call: Text, rule: Text, late: Int? }
LogRow is fields.Fields

fn log_row(entry: Entry) -> LogRow {
  rule = entry.rule.map(rule => definition(rule)) else ""
  LogRow {
    number: entry.number,
    source: entry.source.map(source => source_text(source)) else "",
    call: headline(entry.verdict),
    rule,
    late: entry.verdict.late().map(late => Int(late)),
  }
}

pub view Logbook(log: [Entry]) {
  live columns = [
    column("number", "Chart"),
    column("source", "Sheet", hidden: log.all(entry => entry.source is none), cell_class: "wrap"),
    column("points", "Points shown", has_data: false),
    column("call", "Call"),
    column("rule", "Rule met, or nearest", cell_class: "wrap"),
    column("late", "Points late"),
  ]
  live table =
    data_table.table(log.map(log_row), row => "{row.number}", @columns, default_sort: "-number")

  <data_table.Table table={@table} label="Logbook" class="logbook">
    view cell(row, field) {
      entry = log.first_where(entry => entry.number == row.number) else return
      match field {
        "points" => <Trace entry={entry}/>
        "call" => <span class="badge {tone(entry.verdict)}">{row.call}</span>
        else => "{@table.cell_text(row, field)}"
      }
    }
  </data_table.Table>
  if @table.page_count > 1 { <data_table.Footer table={@table}/> }
}

// The dot is on the point that completed the first signal.
view Trace(entry: Entry) {
  live marked: List<Size> = if entry.verdict.late() is some(late) {
    [entry.shown.size - late - 1]
  } else {
    []
  }

  <div class="trace">
    <Sparkline
      points={entry.shown}
      sigma={entry.source?.sigma else tenths}
      marked={@marked}
      columns={chart_length}
    />
  </div>
}
