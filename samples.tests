// Permit numbers that the tests share.

// Each pair has one XXH64 hash, so no filter can tell its two numbers apart.
pub const twins: List<(Text, Text)> = [
  ("PERMIT-A00000001", "B0034376UiQUu9a5"),
  ("PERMIT-A00000002", "B0126884wtcMxTwG"),
  ("PERMIT-A00000003", "B0260162j3IKpQXN"),
]

pub fn numbered(prefix: Str, count: Size) -> List<Text> {
  List.filled_by(count, i => "{prefix}{i}")
}
