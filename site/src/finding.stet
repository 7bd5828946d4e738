// Says that the crossings are being found, before a search that may stall the page.
import ./paint

// With fewer veins than this, the longest search that's been measured took a fifth of a second.
const fewest_slow_veins = 5

var waiting = 0
pub live is_announced = @waiting > 0

// Search straight after this returns. Nothing is painted until the search is over, so the notice
// stays on the screen.
pub fn announce(veins: Int) {
  if veins < fewest_slow_veins { return }
  @waiting += 1
  _withdrawal = on_exit(() => @waiting -= 1)
  await paint.done()
}
