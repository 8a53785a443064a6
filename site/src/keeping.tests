// When a run is stored. After one tap, the trip comes at 1,738 ms.
import test_tabs { becomes_true, wait }
import ./helpers { open_game, paint_one_mountain, painting_keys, text_of }

with test_tabs

test "a run and its length are stored as the rope catches, so a reload then loses neither" {
  set_time_limit(2m)
  tab = open_game()
  tab.press("space")
  wait(1730ms)
  expect painting_keys(tab).is_empty()
  wait(20ms)
  tab.reload()
  expect painting_keys(tab).size == 1 and tab.stored(:local, "longest-run") == "1"
}

test "each run is stored once, and the ending says if the browser refused" {
  set_time_limit(2m)
  tab = open_game()
  for (is_full, said, count) in [
    (false, "Kept in your album", 1),
    (true, "Couldn't keep this painting", 1),
    (false, "Kept in your album", 2),
  ] {
    tab.set_storage_full(is_full)
    paint_one_mountain(tab)
    expect text_of(tab, ".kept") == said and painting_keys(tab).size == count
    tab.click("Jump again")
  }
}

test "a painting comes back if a crash has lost its text" {
  set_time_limit(2m)
  tab = open_game()
  tab.press("space")
  wait(2s)
  key = painting_keys(tab)[0]
  text = tab.stored(:local, key)
  tab.store(:local, key, none)
  tab.reload()
  expect becomes_true(2s, () => tab.stored(:local, key) == text)
}
