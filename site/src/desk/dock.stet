// The controls along the bottom of a narrow window. The styles decide when they're docked there, so
// the code finds out by measuring them, and only here.
import page
import ../picture/layout { Layout }

pub helper dock(layout: Layout) {
  // How much of the window they cover.
  pub var height = 0.0
  pub live is_docked = @height > 0.0

  // Measuring moves a page test to Chromium, so it's skipped where the styles never have a dock.
  // dock.tests checks that they agree with the layout about that.
  task measure {
    run while layout.wraps()

    on_exit(() => @height = 0.0)
    await page.watch_rect(".dock", rect => @height = rect?.height else 0.0)
  }
}
