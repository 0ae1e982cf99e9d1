// Hears each way of zooming the page. The browser does the zooming itself.
import browser

pub helper listener(on.zoom) {
  var pixel_ratio = window.device_pixel_ratio

  task listen {
    // A finger is only primary if it lands alone. This hears it anywhere, and after the board has.
    window.on_pointerdown(event => if not event.is_primary { on.zoom() })

    // A pinch on a trackpad comes as Ctrl and the wheel, and the browser's own zoom as a new size.
    window.on_wheel(event => if event.ctrl_key { on.zoom() }, passive: true)
    window.on_resize(_ => {
      if window.device_pixel_ratio != @pixel_ratio { on.zoom() }
      @pixel_ratio = window.device_pixel_ratio
    })
  }
}
