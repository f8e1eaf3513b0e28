// The table of forced wraps, where each leads to its line and offers its cure.
import icons { Icon }
import extra/data_table
import widgets/toasts
import ./desk
import ./rules/design { Design, PageSide }
import ./rules/forced_wraps { ForcedWrap, forced_wraps, width_without_wraps }
import ./rules/length { inches_text, millimeter, whole }

pub live wraps = forced_wraps(desk.book)

action widen(width: PageSide) {
  restart if running

  (before, revision) = (desk.collection.design.width, desk.revision)
  desk.set_design(Design { ..desk.collection.design, width })
  is_undone =
    await toasts.show_with_button("The page is now {width.to_int(:down)} mm wide.", "Undo")
  if not is_undone { return }
  if desk.collection.design.width == width and desk.revision == revision {
    desk.set_design(Design { ..desk.collection.design, width: before })
  } else {
    toasts.show("The book has changed since, so its width is left as it is.")
  }
}

pub view WrapList() {
  live columns = [
    data_table.column("poem", "Line"),
    data_table.column("wrapped", "Where it wraps", sortable: false),
    data_table.column("folio", "Page", width: 76, numeric: true),
    data_table.column("cure", "Width to cure", width: 128, numeric: true),
  ]

  live table = data_table.table(
    @wraps,
    wrap => "{wrap.place.entry}:{wrap.place.source}",
    @columns,
    is_paged: false,
  )

  <data_table.Table table={@table} label="Forced wraps" class="wraps">
    view cell(wrap, field) {
      match field {
        "poem" => <LineLink wrap={wrap}/>
        "wrapped" => <Excerpt wrap={wrap}/>
        "cure" => <Cure millimeters={wrap.cure} purpose="{wrap.poem}, {wrap.line}"/>
        else => "{wrap.folio}"
      }
    }
  </data_table.Table>
}

pub view CureAll() {
  if @wraps.size > 1 {
    <p class="cure-all">
      "To cure them all"
      <Cure millimeters={width_without_wraps(desk.book)} purpose="every line"/>
    </p>
  }
}

view LineLink(wrap: ForcedWrap) {
  <button class="link line-link" on.click={desk.edit_line(wrap.place)}>
    "{wrap.poem}, {wrap.line}"
  </button>
}

view Excerpt(wrap: ForcedWrap) {
  <span class="excerpt">
    "{wrap.kept} "
    if not wrap.wrapped.is_empty() {
      <span class="wrapped"><Icon name={icons.corner_down_right}/>{wrap.wrapped}</span>
    }
  </span>
  if wrap.is_moved {
    " " <span class="badge">"Moved left to fit"</span>
  }
  if wrap.is_squeezed {
    " " <span class="badge danger">"A word is squeezed to fit"</span>
  }
}

view Cure(millimeters: Int, purpose: Str) {
  if PageSide.of(whole(millimeters)) is some(width) {
    <button
      class="small cure"
      aria-label="Widen to {millimeters} mm for {purpose}"
      data-tip="Widen the page to {millimeters} mm, or {inches_text(millimeters * millimeter)} in"
      on.click={widen(width)}
    >
      "{millimeters} mm"
    </button>
  } else {
    <span class="cure" tabindex="0" data-tip="That’s wider than any page here can be.">
      "{millimeters} mm"
    </span>
  }
}
