// The colors that a spring can have.

// A tile of each glaze has four shades, as 0xrrggbb, and its arrow chooses among them.
pub table Glaze | title: Str  | north: u32 | east: u32 | south: u32 | west: u32 {
  cobalt        | "Cobalt"    | 0x101f60   | 0x1b58b8  | 0x45aee6   | 0xd2f1f7
  madder        | "Madder"    | 0x520a28   | 0xb01f3c  | 0xf0684f   | 0xffdcbd
  saffron       | "Saffron"   | 0x5e2808   | 0xc4690c  | 0xf5b325   | 0xfff2b8
  jade          | "Jade"      | 0x053536   | 0x0d7a62  | 0x4fc48a   | 0xdcf7c8
  amethyst      | "Amethyst"  | 0x291052   | 0x6832ad  | 0xbb72e0   | 0xfadcf3
  porcelain     | "Porcelain" | 0x171b26   | 0x4c576b  | 0xa3aebb   | 0xfbf8ef
}
