// Opens the page as a test wants to find it, and reads back what it has saved.
import json
import test_tabs { BrowserTab, open_blank_tab }
import ../rules/circle { Circle }
import ../rules/marking { Verdict }
import ../rules/plan { Plan }
import ../rules/rule { Rule }
import ../rules/sheet_form { SheetForm }
import ./circles { History, circle_with, pair_with, with_history, history_of }
import ./drill_steps { show_up_to, stop_for, pass }
import ./samples { fifty_three, typed_sheet }

pub fn open_saved(text: Str) -> BrowserTab {
  tab = open_blank_tab()
  tab.store(:local, "circle", text)
  tab.visit("/")
  tab
}

pub fn open_circle_as(circle: Circle) -> BrowserTab { open_saved(json.encode(circle)) }

// Opens the page with this plan due for the circle's last member.
pub fn open_with(plan: Plan, circle: Circle = Circle()) -> BrowserTab {
  open_owed([plan, none, none], circle)
}

// Opens the page with these follow-ups on the next three charts of the circle's last member.
pub fn open_owed(upcoming: List<Plan?>, circle: Circle) -> BrowserTab {
  open_circle_as(with_history(circle, circle.members.size - 1, History { upcoming }))
}

// Opens the page for a learner who has finished these charts.
pub fn open_after(calls: [(Verdict, Rule?)]) -> BrowserTab {
  open_circle_as(with_history(Circle(), 0, history_of(calls)))
}

// Opens the drill on one sheet, whose measurements are written with spaces between them.
pub fn open_sheet(center: Str, limit: Str, measurements: Str) -> BrowserTab {
  open_circle_as(circle_with([typed_sheet(center, limit, measurements)]))
}

// Guest and Bo, with the sheet Bore chosen and another beside it.
pub fn open_pair() -> BrowserTab {
  torque = typed_sheet("0", "3", "1 -1 1 -1 1", name: "Torque")
  open_circle_as(pair_with([typed_sheet("50", "56", fifty_three), torque]))
}

pub fn saved_text(tab: BrowserTab) -> Text {
  tab.stored(:local, "circle") else panic("nothing was saved")
}

pub fn saved_circle(tab: BrowserTab) -> Circle { json.decode<Circle>(saved_text(tab)) }

// Guest raises a false alarm on batch 1, and then it's Bo's turn.
pub fn after_false_alarm() -> BrowserTab {
  tab = open_pair()
  show_up_to(tab, 25)
  stop_for(tab, [20, 21, 22, 23, 24, 25])
  tab.type("Whose turn", "Bo")
  tab
}

// Bo then passes it.
pub fn after_both_calls() -> BrowserTab {
  tab = after_false_alarm()
  pass(tab)
  tab
}

// The first row of the table of calls, after that.
pub const both_calls = "1 False alarm stopped at point 25 Rightly passed ran to point 25"

pub fn open_sheets(forms: [SheetForm] = []) -> BrowserTab {
  tab = open_circle_as(circle_with(forms))
  tab.click("Sheets")
  tab
}
