test "a folder is known by its inode and its time of creation, or else its device" {
  (device, inode, created, is_same): (Int, Int, Int?, Bool) = each(
    (1, 7, 100, true),
    (2, 7, 100, true),
    (1, 7, 101, false),
    (1, 8, 100, false),
    (1, 7, none, true),
    (2, 7, none, false),
    (1, 8, none, false),
  )
  (first, other) =
    (FolderId { device: 1, inode: 7, created: 100 }, FolderId { device, inode, created })
  expect first.matches(other) == is_same and other.matches(first) == is_same
}
