// Whether the window has layout.css's wide layout, for the views that have to know.

const styles: Str = embed "../layout.css"

// The build copies the condition out of the sheet, so that it's only written there. Asking the
// browser for a computed style instead would move every page test to Chromium.
const wide_windows: Text = condition_under("---- Wide ----")

fn condition_under(heading: Str) -> Text {
  section = styles.cut_text(heading).1 else panic("layout.css has that heading")
  rule = section.cut_text("@media").1 else panic("a media rule follows it")
  rule.cut('{').0.trim()
}

pub var is_wide = Window.matches_media(wide_windows)

task follow_window {
  loop {
    await Window.wait_for(["resize"])
    @is_wide = Window.matches_media(wide_windows)
  }
}
