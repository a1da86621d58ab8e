import widgets/dialog
import widgets/tabs
import widgets/toasts
import widgets/tooltips
import ./state/keys
import ./state/navigation { Screen }
import ./state/saved
import ./views/circle_screen { CircleScreen }
import ./views/drill_screen { DrillScreen }
import ./views/report_screen { ReportScreen }
import ./views/rulebook_screen { RulebookScreen }
import ./views/sheets_screen { SheetsScreen }

view Page() {
  <div class="page" on.keydown={keys.press(event)}>
    <header>
      <h1><img src="/favicon.svg" alt=""/>"Signal " <span>"or Ordinary Scatter"</span></h1>
      <tabs.Tabs
        id="screens"
        aria-label="Screens"
        items={Screen.all}
        selected={navigation.screen}
        on.select={navigation.go_to(value)}
      >
        view label(screen) { {screen.label} }
      </tabs.Tabs>
      <select aria-label="Whose turn" value={saved.learner.id} on.change={saved.give_turn(value)}>
        for member in saved.members key member.id {
          <option value={member.id}>{member.name}</option>
        }
      </select>
    </header>
    <main>
      if saved.is_unreadable {
        <p class="alert warning" role="alert">
          "The circle that was saved here couldn't be read, perhaps because another version of this page saved it. If you carry on, a new circle takes its place."
        </p>
      }
      <tabs.Panel id="screens">
        match navigation.screen {
          :drill => <DrillScreen/>
          :rulebook => <RulebookScreen/>
          :sheets => <SheetsScreen/>
          :report => <ReportScreen learner={saved.learner} rules={saved.rules}/>
          :circle => <CircleScreen/>
        }
      </tabs.Panel>
    </main>
    <tooltips.Tooltips/>
    <toasts.ToastList/>
    <dialog.ConfirmDialog/>
  </div>
}
