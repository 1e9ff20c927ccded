// Scrolls the ship's picture into sight, after a button has set the ship moving.
import page

// Where the button was, just after the page has scrolled away from it. That place is covered, or
// the second half of a double tap would seize the ship.
var covered: page.Rect? = none

pub action show_picture(button_id: Text) {
  overlap if running

  button = page.rect("#{button_id}")

  // Moving the focus may scroll the page too, so the picture is measured after that.
  await next_draw()
  picture = page.rect("#picture") else panic("the scene is always drawn")
  (_, height) = Window.size()
  if picture.y >= 0.0 and picture.y + picture.height <= F64(height) { return }

  Window.scroll_into_view("picture")
  @covered = button
  await sleep(500ms)
  @covered = none
}

pub view Cover() {
  if @covered is some(place) {
    <div
      class="cover"
      style.left="{place.x}px"
      style.top="{place.y}px"
      style.width="{place.width}px"
      style.height="{place.height}px"
      on.mousedown.prevent={}
    ></div>
  }
}
