// The pane that reports what the page did to the poems.
import ./wrap_list { CureAll, WrapList }

pub view Report() {
  <section class="report" aria-label="Report">
    <header>
      <h2>"Forced wraps " <span class="badge">{wrap_list.wraps.size}</span></h2>
      <CureAll/>
    </header>
    <div class="findings"><WrapList/></div>
  </section>
}
