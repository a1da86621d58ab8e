// Opens the page on a saved circle, and reads back what it has saved.
import json
import test_tabs { BrowserTab, open_blank_tab }
import ../rules/circle { Circle }
import ../rules/marking { Verdict }
import ../rules/plan { Plan }
import ../rules/rule { Rule }
import ./circles { History, circle_with, pair_with, with_history, history_of }
import ./samples { fifty_three, typed_sheet }

pub fn open_saved(text: Str) -> BrowserTab {
  tab = open_blank_tab()
  tab.store(:local, "circle", text)
  tab.visit("/")
  tab
}

pub fn open_circle_as(circle: Circle) -> BrowserTab { open_saved(json.encode(circle)) }

// Opens the page with this plan due for the circle's last member.
pub fn open_with(plan: Plan, circle: Circle = Circle()) -> BrowserTab {
  open_owed([plan, none, none], circle)
}

// Opens the page with these follow-ups on the next three charts of the circle's last member.
pub fn open_owed(upcoming: List<Plan?>, circle: Circle) -> BrowserTab {
  open_circle_as(with_history(circle, circle.members.size - 1, History { upcoming }))
}

// Opens the page for a learner who has finished these charts.
pub fn open_after(calls: [(Verdict, Rule?)]) -> BrowserTab {
  open_circle_as(with_history(Circle(), 0, history_of(calls)))
}

// Opens the drill on one sheet, whose measurements are written with spaces between them.
pub fn open_sheet(center: Str, limit: Str, measurements: Str) -> BrowserTab {
  open_circle_as(circle_with([typed_sheet(center, limit, measurements)]))
}

// Guest and Bo, with the sheet Bore chosen and another beside it.
pub fn open_pair() -> BrowserTab {
  torque = typed_sheet("0", "3", "1 -1 1 -1 1", name: "Torque")
  open_circle_as(pair_with([typed_sheet("50", "56", fifty_three), torque]))
}

pub fn saved_text(tab: BrowserTab) -> Text {
  tab.stored(:local, "circle") else panic("nothing was saved")
}

pub fn saved_circle(tab: BrowserTab) -> Circle { json.decode<Circle>(saved_text(tab)) }
