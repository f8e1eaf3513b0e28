// Which part of the page is showing. A wide window always has the preview and the report in sight,
// and a narrow one gives each a tab.

const least_wide_window = 960

pub table Tab | label: Str | is_narrow_only: Bool {
  poems       | "Poems"    | false
  design      | "Design"   | false
  pages       | "Pages"    | true
  report      | "Wraps"    | true
}

var window_width = Window.size().0
var chosen = Tab.poems

task follow_window {
  loop {
    await Window.wait_for(["resize"])
    @window_width = Window.size().0
  }
}

pub live is_narrow = @window_width < least_wide_window
pub live offered = Tab.all.filter(it => @is_narrow or not it.is_narrow_only)
pub live tab = if @offered.has(@chosen) { @chosen } else { Tab.poems }

pub fn show(wanted: Tab) {
  if @offered.has(wanted) { @chosen = wanted }
}
