import widgets/tooltips
import ./views/drill_screen { DrillScreen }

view Page() {
  <div class="page">
    <header>
      <h1><img src="/favicon.svg" alt=""/>"Signal " <span>"or Ordinary Scatter"</span></h1>
    </header>
    <main><DrillScreen/></main>
    <tooltips.Tooltips/>
  </div>
}
