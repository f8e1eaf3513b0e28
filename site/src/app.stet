import extra/panes { Pane, Panes }
import ./editor { Editor }
import ./preview { Preview }

const columns = [
  Pane { label: "Manuscript", size: 620, least: 460 },
  Pane { label: "Preview", least: 360 },
]

view Page() {
  <main class="app">
    <Panes panes={columns}>
      view pane(index) {
        if index == 0 { <Editor/> } else { <Preview/> }
      }
    </Panes>
  </main>
}
