// Which stone and screen the page shows, and how the address and the browser's storage follow them.
// A change that may have to search for crossings, or to hold the footer, is made here. The panel
// makes any other by calling the game.
part of app

// Until the first stone `is_open`, this is a stand-in that's neither shown nor kept.
var game = Game.new(0)
var is_open = false
var is_link_damaged = false

live shows_own_stone = @is_open and not @game.is_from_link

// `link` is what follows the address's #, which may be nothing.
type Change = hand_over | back_to_my_stone | new_address(link: Text)

fn change_screen(change: Change) {
  await finding.announce(veins_to_search(change))
  match change {
    :hand_over => @game.hand_over()
    :back_to_my_stone => @game = browser_storage.own_game(new_seed())
    :new_address(link) => return open_address(link)
  }

  double_taps.hold_footer()
}

fn veins_to_search(change: Change) -> Int {
  match change {
    :hand_over => @game.stone.episodes.size
    :new_address(link) if veins_in(link) is some(veins) => veins
    :new_address(_) if @shows_own_stone => 0
    :new_address(_) | :back_to_my_stone => browser_storage.veins_in_kept_study()
  }
}

fn new_seed() -> Int { Random.below(seeds.limit) }

// ## The panel's buttons

action change_by_button(change: Change) {
  skip if running

  await change_screen(change)
}

// The study has found its crossings already, so this never waits.
fn check_order() {
  @game.check()
  if @game.phase is :replaying(_) { double_taps.hold_footer() }
}

// ## The address

// After the address that the page opens at, this hears Back and Forward, and a link that's pasted
// in, even if it's the one that's there.
task follow_address {
  loop {
    change_by_address(router.fragment())
    await Window.wait_for(["popstate"])
  }
}

action change_by_address(link: Text) {
  restart if running

  if @game.is_from_link and @game.phase is :studying(_) and @game.snapshot()?.code == link {
    return
  }

  await change_screen(:new_address(link))
}

// With no sound link, the page shows its own stone.
fn open_address(link: Str) {
  seed = new_seed()
  linked = browser_storage.open_link(link, seed)
  @is_link_damaged = link != "" and linked is none
  if linked is none and @shows_own_stone { return drop_unused_link() }
  (@game, @is_open) = (linked else browser_storage.own_game(seed), true)
  sending.put_away()
  double_taps.release_footer()
}

// The address has a link only while that link's stone is on the beach.
fn drop_unused_link() {
  if @game.is_from_link or router.fragment() == "" { return }
  router.replace(Href.on_this_site(router.url.cut('#').0) else "/")
}

// ## After any change

task save_stone {
  run while @is_open
  restart on @game.snapshot(), @game.is_from_link

  browser_storage.save(@game)
  if not change_by_address.running { drop_unused_link() }
}

task show_opening_words {
  restart on scrolling.topic(@game)

  scrolling.go_to_top()
}
