// The bar along the top of the window.
import widgets/tabs
import ./design_panel { TrimPicker }
import ./file_menu { FileMenu }
import ./printout { PrintButton }
import ./workspace

pub view TopBar() {
  <header>
    // The name is itself a stepped line.
    <h1><span>"Poetry "</span><span>"Page "</span><span>"Setter"</span></h1>
    <tabs.Tabs
      id="work"
      class="work"
      aria-label="Work on"
      items={workspace.offered}
      selected={workspace.tab}
      on.select={workspace.show(value)}
    >
      view label(tab) { {tab.label} }
    </tabs.Tabs>
    <div class="actions"><TrimPicker/><FileMenu/><PrintButton/></div>
  </header>
}
