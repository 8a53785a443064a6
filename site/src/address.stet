// All that reads or writes the address. Its query names a landscape, and its fragment, which no
// server sees or limits, says which screen to show.
import browser
import router
import ./album/painting { Painting }
import ./land/landscape { Seed }
import ./play

const link_prefix = "painting="

pub type Screen = game | album | kept(id: Text) | link(code: Text)

pub live screen = screen_at(router.fragment(), router.query("landscape") is not none)
pub live is_at_game = @screen is :game

fn screen_at(fragment: Str, names_landscape: Bool) -> Screen {
  if fragment == "album" { return :album }
  if fragment.strip_prefix("album/") is some(id) { return :kept(id) }
  if fragment.strip_prefix(link_prefix) is some(code) { return :link(code) }
  if fragment.is_empty() or names_landscape { return :game }

  // The damage is in the link's prefix.
  :link("")
}

pub fn named_seed() -> Seed? { Seed.of(try router.query("landscape")?.to_int()) }

fn run_address(seed: Seed) -> Href { "?landscape={seed}" }

// Back returns to the painting that was being looked at, which may not have been kept.
pub fn open_run(seed: Seed) {
  if @is_at_game { router.replace(run_address(seed)) } else { router.push(run_address(seed)) }
}

// Back may lead to an address that was left during an earlier run.
task name_landscape {
  run while @is_at_game and not play.is_demo
  restart on router.url

  router.replace(run_address(play.current.land.seed))
}

pub fn open_album() { router.push("#album") }
pub fn open_kept(id: Str) { router.push("#album/{id}") }
pub fn return_to_album() { router.return_to("#album") }

pub fn close_album() {
  router.replace(Href.on_this_site(router.url.cut('#').0) else panic("the page is on its own site"))
}

pub fn link_to(made: Painting) -> Text {
  "{window.origin}{window.location.pathname}#{link_prefix}{made.code()}"
}

expect screen_at("painting=abc", true) == :link("abc")
expect screen_at("paint", false) == :link("")
expect screen_at("", false) == :game and screen_at("top", true) == :game
