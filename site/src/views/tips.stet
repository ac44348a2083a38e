// The page's tooltips. The widget reads an element's `data-tip` only as it opens, so this closes a
// tooltip whose element has come to say something else, by starting the widget afresh.
import widgets/tooltips { Tooltips }

const open_tip = ".tip [role=tooltip]"

// A selector for the open tooltip's element, so long as that still says `text`.
fn still_saying(text: Str) -> Text {
  escaped = text.replace(`\`, `\\`).replace(`"`, `\"`)
  `[aria-describedby][data-tip="` + escaped + `"]`
}

pub view Tips() {
  var restarts = 0

  task close_when_stale {
    loop {
      await next_draw()
      match Window.find(open_tip, "").first() {
        none => await Window.wait_for_match(open_tip)
        some((text, _)) if Window.find(still_saying(text), "").is_empty() => @restarts += 1
        some((text, _)) => await Window.wait_for_match(still_saying(text))
      }
    }
  }

  <Tooltips key={@restarts} popup_class="tip"/>
}
