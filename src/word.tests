test "a right turn takes east to south, south to west, west to north and north to east" {
  expect turned(0xe4e4_e4e4_e4e4_e4e4, 1) == 0x3939_3939_3939_3939
}

test "a path that starts to the south, walked backwards, ends to the north" {
  expect step_at(backwards(u64(south)), 31) == north
  expect step_at(backwards(u64(south)), 0) == west
}

test spanning {
  0x1111_2222_3333_4444, 0x5555_6666_7777_8888, 0 => 0x1111_2222_3333_4444
  0x1111_2222_3333_4444, 0x5555_6666_7777_8888, 8 => 0x8888_1111_2222_3333
}

test first_steps {
  0xffff, 3                 => 0x3f
  0xffff_0000_0000_0000, 32 => 0xffff_0000_0000_0000
}
