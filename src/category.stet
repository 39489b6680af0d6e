// The categories that weighings are sorted into, and what each can plausibly weigh.

// A mass in tenths of a kilogram, which is plausible for some category.
pub type Tenths = Int where 1 <= it <= 3_000

pub table Category | title: Str     | code: Str | lightest: Tenths | heaviest: Tenths {
  adult_male       | "Adult male"   | "M"       | 300              | 3_000
  adult_female     | "Adult female" | "F"       | 300              | 3_000
  child            | "Child"        | "C"       | 50               | 1_000
  carry_on_bag     | "Carry-on bag" | "B"       | 1                | 300
}

// Finds a category by its code or its name, in any case: "M", "adult_male" or "Adult male".
pub fn named(label: Str) -> Category? {
  Category.all.first_where(category => {
    label.equals_no_case_ascii(category.code)
      or label.equals_no_case_ascii(category.name)
      or label.equals_no_case_ascii(category.title)
  })
}

pub fn Category.is_plausible(self, tenths: Int) -> Bool {
  claim result == match self {
    :adult_male | :adult_female => 300 <= tenths <= 3_000
    :child => 50 <= tenths <= 1_000
    :carry_on_bag => 1 <= tenths <= 300
  }

  @lightest <= tenths <= @heaviest
}
