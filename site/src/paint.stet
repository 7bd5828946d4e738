// Waits until the browser has painted the page as it now is. A frame is announced before it's
// painted, and a timer that's set then runs afterward.
pub fn done() {
  await next_draw()
  _ = await Window.next_frame()
  await sleep(0ms)
}
