// The colors that a spring can have.

// A tile of each glaze has four shades, as 0xrrggbb, and its arrow chooses among them.
pub table Glaze | title: Str  | north: u32 | east: u32 | south: u32 | west: u32 {
  cobalt        | "Cobalt"    | 0x12266b   | 0x1f6fc4  | 0x6cc8e6   | 0xf1f4ea
  madder        | "Madder"    | 0x5c0d2b   | 0xc42f3e  | 0xf58a66   | 0xffe9d2
  saffron       | "Saffron"   | 0x63300c   | 0xcf7a12  | 0xf7c440   | 0xfff7d6
  jade          | "Jade"      | 0x073f3c   | 0x148a6c  | 0x7fd3a0   | 0xeff8dc
  amethyst      | "Amethyst"  | 0x30145e   | 0x7b42bd  | 0xd08fe6   | 0xfcebf4
  porcelain     | "Porcelain" | 0x1c212b   | 0x5d6878  | 0xb4bcc4   | 0xfbf8ef
}
