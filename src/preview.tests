import ./drawing { yard_of }

const breeze = Wind { toward: :east }

test "only the weeds that are free to roll are shown rolling" {
  expect of(yard_of("oK. o.o"), breeze).rolling == [Cell { x: 2, y: 1 }]
}

test "a post is shown cutting even if the tear is further back in its line" {
  yard = yard_of("oo! o.K")
  expect of(yard, breeze).tearing == [Cell { x: 0, y: 0 }]
  expect of(yard, breeze).cutting_posts(yard) == [Cell { x: 2, y: 0 }]
}

test "a post that stops a whole clump isn't shown cutting" {
  yard = yard_of("oo! ..K")
  expect of(yard, breeze).cutting_posts(yard).is_empty()
}

test "every post that cuts is shown, once, whether they cut one clump or two" {
  yard = yard_of(each("oo!. oo.. o!.K", "oo!. oo.. .... o!.. o..K"))
  posts = yard.ground.tiles.keys().filter(cell => yard.ground.tiles[cell] == :post)
  expect posts.size == 2 and of(yard, breeze).cutting_posts(yard) == posts
}
