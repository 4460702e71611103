// Whole games of 24 pushes, for the tests in src/ and the scripts in test/.

// 131 to 54.
pub const west_wins: Str =
  "s9 r8 n2 h4 i7 p10 k7 l6 l12 q11 j12 l4 p12 o3 n4 o3 q3 n4 m3 k3 i3 l2 s11 n2"

// 105 to 62.
pub const east_wins: Str =
  "h4 r10 l12 j4 i7 g7 m11 o11 n10 l10 k11 f8 j12 h6 n2 i7 p2 h8 g9 h12 g11 r2 i11 e9"

// 96 to 96.
pub const drawn: Str =
  "l4 n2 l12 h4 i3 f4 k3 k11 h2 j10 j2 l10 q7 i3 j4 k5 m7 l8 j12 k3 m9 j4 i11 m11"
