// A review's words, which are folded if they'd push what follows them out of sight.
import browser
import page

const max_lines = 15

// How many lines they take depends on the window and the font, so they're measured.
fn is_too_tall(words: HTMLElement) -> Bool {
  // Signing out takes them off the page, which counts as a change of size, and they have no style.
  if not words.is_connected { return false }

  line_height = window.get_computed_style(words).get_property_value("line-height")
  pixels = line_height.strip_suffix("px")?.to_float() else panic("the look sets a line's height")
  words.get_bounding_client_rect().height > F64(max_lines) * pixels + 1.0
}

pub view FoldedWords(text: Str) {
  var id = page.uuid()
  var is_tall = false
  var is_open = false

  <div
    id="words-{@id}"
    class="frame"
    class.cut={@is_tall and not @is_open}
    style.max-height={if not @is_open { "{max_lines}lh" }}
  >
    <p
      class="words"
      on.mount={ResizeObserver(_ => @is_tall = is_too_tall(element)).observe(element)}
    >
      {text}
    </p>
  </div>
  if @is_tall {
    <button
      id="fold-{@id}"
      class="small"
      aria-expanded={@is_open}
      aria-controls="words-{@id}"
      on.click={
        @is_open = not @is_open
        if not @is_open {
          await next_draw()
          Window.scroll_into_view("fold-{@id}")
        }
      }
    >
      if @is_open { "Show less" } else { "Read more" }
    </button>
  }
}
