// Repeatable chance. There's no generator to share, so drawing for one kernel can't disturb
// another.

// A number from 0 up to 1 that looks random, and depends only on the arguments.
pub fn chance(seed: Int, draw: Int) -> F64 {
  F64(scramble(scramble(u32.wrap(seed)) +% u32.wrap(draw))) / 4_294_967_296.0
}

// The last stage of MurmurHash3, after an offset that keeps zero from mapping to itself.
fn scramble(input: u32) -> u32 {
  var bits = input +% 0x9e3779b9
  bits = (bits ^ (bits >> 16)) *% 0x85ebca6b
  bits = (bits ^ (bits >> 13)) *% 0xc2b2ae35
  bits ^ (bits >> 16)
}
