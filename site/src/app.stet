import extra/panes { Pane, Panes }
import widgets/toasts
import widgets/tooltips
import ./contents { Contents }
import ./editor { Editor }
import ./preview { Preview }
import ./report { Report }

const columns = [
  Pane { label: "Manuscript", size: 680, least: 480 },
  Pane { label: "Preview", least: 400 },
]

const rows = [
  Pane { label: "Poems", least: 240 },
  Pane { label: "Report", size: 232, least: 120, collapses: true },
]

view Page() {
  <main class="app">
    <Panes panes={columns}>
      view pane(index) {
        if index == 0 { <Workbench/> } else { <Preview/> }
      }
    </Panes>
    <toasts.ToastList/>
    <tooltips.Tooltips/>
  </main>
}

view Workbench() {
  <Panes panes={rows} is_stacked={true}>
    view pane(index) {
      if index == 0 { <div class="poems"><Contents/><Editor/></div> } else { <Report/> }
    }
  </Panes>
}
