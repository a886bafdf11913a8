// When the sun is highest on the first day, and lowest on the first night.
pub const noon: F32 = 36
pub const midnight: F32 = 141

test "it's day at noon, and night at midnight" {
  expect Sky(noon, 0.1).night == 0 and Sky(midnight, 0.1).night == 1
}
