// The categories that weighings are sorted into, and what each can plausibly weigh.

// A mass in tenths of a kilogram, which is plausible for some category.
pub type Tenths = Int where 1 <= it <= 3_000

pub table Category | title: Str     | code: Str | lightest: Tenths | heaviest: Tenths {
  adult_male       | "Adult male"   | "M"       | 300              | 3_000
  adult_female     | "Adult female" | "F"       | 300              | 3_000
  child            | "Child"        | "C"       | 50               | 1_000
  carry_on_bag     | "Carry-on bag" | "B"       | 1                | 300
}
