import ./parser { parse_board }

test "ties are in the order of the text, and not that in which pages are named or groups close" {
  parsed = parse_board("""
    scan 1s
    page a \{
      group "g" \{ button "1" go c  group "h" \{ button "2" button "u" undo } button "3" }
      button "4"
    }
    page b \{ button "5" }
    page c \{ button "6" }
    """)

  expect by_button(parsed, []).map(usage => usage.path.join(" "))
    == ["a g 1", "a g h 2", "a g 3", "a 4", "b 5", "c 6"]
}
