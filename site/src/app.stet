import extra/panes { Pane, Panes }
import widgets/dialog
import widgets/tabs
import widgets/toasts
import widgets/tooltips
import ./design_panel { DesignPanel }
import ./desk
import ./editor { Editor }
import ./entry_list { EntryList }
import ./preview { Preview }
import ./printout { Printout }
import ./report { Report }
import ./top_bar { TopBar }
import ./unread { UnreadWarnings }
import ./workspace

// A whole book is never replaced without asking.
claim before desk.replace_collection(_) { dialog.confirm returned true }

const columns = [Pane { label: "Manuscript", least: 480 }, Pane { label: "Preview", least: 400 }]

const rows = [
  Pane { label: "Poems", least: 240 },
  Pane { label: "Report", size: 244, least: 120, collapses: true },
]

view Page() {
  <div class="app">
    <TopBar/>
    <UnreadWarnings/>
    if desk.is_unsaved {
      <p class="alert warning" role="alert">
        "This browser isn’t keeping your changes. To be safe, choose File and save a copy."
      </p>
    }
    <main>
      if workspace.is_narrow { <OpenTab/> } else { <SideBySide/> }
    </main>
    <dialog.ConfirmDialog/>
    <toasts.ToastList/>
    <tooltips.Tooltips/>
  </div>
  <Printout/>
}

view SideBySide() {
  <Panes panes={columns}>
    view pane(index) {
      if index == 0 { <Workbench/> } else { <Preview/> }
    }
  </Panes>
}

view Workbench() {
  <Panes panes={rows} is_stacked={true}>
    view pane(index) {
      if index == 0 { <OpenTab/> } else { <Report/> }
    }
  </Panes>
}

view OpenTab() {
  <tabs.Panel id="work" class="open-tab">
    match workspace.tab {
      :poems => <div class="poems"><EntryList/><Editor/></div>
      :design => <DesignPanel/>
      :pages => <Preview/>
      :report => <Report/>
    }
  </tabs.Panel>
}
