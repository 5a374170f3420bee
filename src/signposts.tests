test "a comb's signposts lead left and then up" {
  expect Signposts.comb().follow(24) == [24, 23, 22, 11, 0]
  expect Signposts.comb().follow(0) == [0]
}

test "a new goal is reached along the old links" {
  var posts = Signposts.comb()
  posts.lead_to(13)
  expect posts.follow(2) == [2, 1, 0, 11, 12, 13]
  expect posts.follow(14) == [14, 13]
}

test "moving the goal off its links makes a new link, and drops another" {
  var posts = Signposts.comb()
  posts.lead_to(1)
  posts.move_goal(12)
  expect posts.follow(11) == [11, 0, 1, 12]
}
