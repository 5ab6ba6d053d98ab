import ./driver { built_in, render_in, screen_after }

test "the legend explains only what's in the level" {
  expect screen_after(built_in(0), "").contains("Doorway")
  expect screen_after(built_in(11), "").contains(each("Gate", "Panel", "Post"))
  expect not screen_after(built_in(0), "").contains(each("Gate", "Panel", "Post"))
  expect screen_after(built_in(each(5, 6)), "").contains("Panel")
}

test "the legend has each name beside its own picture" {
  expect screen_after(built_in(11), "").contains(
    each("▄██▄ You", "⣰⢟⡽⣆ Tumbleweed", "░░░░ Doorway", "┏><┓ Gate", "╔╦╦╗ Panel", "▄▄▄▄ Post")
  )
}

test "the legend gives way to the margin where weeds hang over the edge" {
  columns = each(77, 78)
  expect render_in((columns, 24), built_in(11)).contains("stop weeds") == (columns == 78)
}
