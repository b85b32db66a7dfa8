// The driver command. It has no operations yet.
fn main() -> u8 { 0 }
