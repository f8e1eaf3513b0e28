// The book's title, size, margins and type. Each change shows in the preview at once.
import widgets/toasts
import ./desk { set_design }
import ./enter_and_paste { paste_plainly }
import ./rules/design { Design, Numbering, Trim, multiples }
import ./rules/dimensions { Dimension }
import ./rules/forced_wraps { width_without_wraps }
import ./rules/length { Tenths, millimeter, tenths_text, whole }
import ./rules/line_breaks { with_plain_breaks }
import ./rules/typeface { Typeface }

live chosen = desk.collection.design

pub view DesignPanel() {
  <div class="design">
    <TitleFields/>
    <FrontFields/>
    <PageFields/>
    <MarginFields/>
    <TypeFields/>
    <MarkFields/>
    <BindingFields/>
  </div>
}

pub view TrimPicker() {
  live roomy = whole(width_without_wraps(desk.book))

  <select
    aria-label="Book size"
    value={@chosen.trim()}
    on.change={
      if value is some(trim) {
        set_design(Design { ..@chosen, width: trim.width, height: trim.height })
      }
    }
  >
    if @chosen.trim() is none {
      <option value="">"Custom, {size_text(@chosen.width, @chosen.height)}"</option>
    }
    for trim in Trim.all {
      verdict = if trim.width >= @roomy { " (no wraps)" } else { "" }
      <option value={trim.name}>
        "{trim.label}, {size_text(trim.width, trim.height)}{verdict}"
      </option>
    }
  </select>
}

fn size_text(width: Tenths, height: Tenths) -> Text {
  "{tenths_text(width)} × {tenths_text(height)} mm"
}

view TitleFields() {
  <fieldset on.input={desk.turn_to(0)}>
    <legend>"Title page"</legend>
    <label class="double">
      "Book title" <input value={desk.collection.title} on.input={desk.set_title(value)}/>
    </label>
    <label class="double">
      "Author" <input value={desk.collection.author} on.input={desk.set_author(value)}/>
    </label>
  </fieldset>
}

view FrontFields() {
  <fieldset class="front" on.input={desk.turn_to(1)}>
    <legend>"Front pages"</legend>
    <label class="double">
      "Copyright notice"
      <textarea
        value={desk.collection.notice}
        on.input={desk.set_notice(with_plain_breaks(value))}
        on.paste={paste_plainly(event)}
      ></textarea>
    </label>
    <label class="double">
      "Dedication"
      <textarea
        value={desk.collection.dedication}
        on.input={desk.set_dedication(with_plain_breaks(value))}
        on.paste={paste_plainly(event)}
      ></textarea>
    </label>
  </fieldset>
}

view PageFields() {
  <fieldset>
    <legend>"Page, in mm"</legend>
    <NumberField dimension={:width}/>
    <NumberField dimension={:height}/>
    <p class="double muted room">
      "Room for {@chosen.depth().with_noun("row", "rows")} of {@chosen.measure() / millimeter} mm"
    </p>
  </fieldset>
}

view MarginFields() {
  <fieldset>
    <legend>"Margins, in mm"</legend>
    <NumberField dimension={:inner}/>
    <NumberField dimension={:outer}/>
    <NumberField dimension={:top}/>
    <NumberField dimension={:bottom}/>
  </fieldset>
}

view TypeFields() {
  <fieldset>
    <legend>"Type"</legend>
    <label class="double">
      "Typeface"
      <select value={@chosen.face} on.change={set_design(Design { ..@chosen, face: value })}>
        for face in Typeface.all { <option value={face.name}>{face.label}</option> }
      </select>
    </label>
    <NumberField dimension={:size}/>
    <NumberField dimension={:spacing}/>
  </fieldset>
}

view MarkFields() {
  <fieldset>
    <legend>"Marks"</legend>
    <label class="double">
      "Line numbers"
      <select
        value={@chosen.numbering}
        on.change={set_design(Design { ..@chosen, numbering: value })}
      >
        for numbering in Numbering.all {
          <option value={numbering.name}>{numbering.label}</option>
        }
      </select>
    </label>
    <div class="double switches">
      <label>
        <input
          type="checkbox"
          role="switch"
          checked={@chosen.counts_steps}
          on.change={set_design(Design { ..@chosen, counts_steps: checked })}
        />
        "Count each step as a line"
      </label>
      <label>
        <input
          type="checkbox"
          role="switch"
          aria-describedby="arrows-hint"
          checked={@chosen.has_wrap_arrows}
          on.change={set_design(Design { ..@chosen, has_wrap_arrows: checked })}
        />
        "Print an arrow at each wrap"
      </label>
      <small id="arrows-hint" class="muted">"Arrows stay where a wrap could be mistaken."</small>
    </div>
  </fieldset>
}

view BindingFields() {
  <fieldset>
    <legend>"Binding"</legend>
    <label class="double">
      "Pages in multiples of"
      <select
        value={@chosen.multiple}
        on.change={set_design(Design { ..@chosen, multiple: value })}
      >
        for multiple in multiples { <option value="{multiple}">{multiple}</option> }
      </select>
    </label>
  </fieldset>
}

view NumberField(dimension: Dimension) {
  fn change(typed: Str) {
    if Tenths.read(typed) is some(amount) and dimension.changed(@chosen, amount) is some(design) {
      set_design(design)
    } else {
      precision = if dimension.is_whole { "in whole numbers" } else { "to one decimal place" }
      toasts.show(
        "{dimension.label}: enter {dimension.least} to {dimension.most}, {precision}.",
        kind: :warning,
      )
    }
  }

  <label>
    {dimension.label}
    <input
      type="number"
      step="any"
      value={tenths_text(dimension.amount_in(@chosen))}
      on.change={change(value)}
    />
  </label>
}
