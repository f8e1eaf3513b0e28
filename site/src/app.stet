import extra/panes { Pane, Panes }
import widgets/toasts
import widgets/tooltips
import ./contents { Contents }
import ./editor { Editor }
import ./preview { Preview }

const columns = [
  Pane { label: "Manuscript", size: 680, least: 480 },
  Pane { label: "Preview", least: 400 },
]

view Page() {
  <main class="app">
    <Panes panes={columns}>
      view pane(index) {
        if index == 0 { <div class="poems"><Contents/><Editor/></div> } else { <Preview/> }
      }
    </Panes>
    <toasts.ToastList/>
    <tooltips.Tooltips/>
  </main>
}
