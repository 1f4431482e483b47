import test_tabs { open_tab }
import ./player { paste_in, read_tablet }

with test_tabs

test "a pasted text is still there after a reload" {
  tab = open_tab("/")
  paste_in(tab, "The ox needs a rest")
  tab.reload()
  expect read_tablet(tab, :mirrored) == "THE OX NEEDS A REST"
}
