// The categories that weighings are sorted into, and what each can plausibly weigh.

// A mass in tenths of a kilogram, which is plausible for some category.
pub type Tenths = Int where 1 <= it <= 3_000

pub table Category | title: Str     | code: Str | lightest: Tenths | heaviest: Tenths {
  adult_male       | "Adult male"   | "M"       | 300              | 3_000
  adult_female     | "Adult female" | "F"       | 300              | 3_000
  child            | "Child"        | "C"       | 50               | 1_000
  carry_on_bag     | "Carry-on bag" | "B"       | 1                | 300
}

// Finds a category by its code or its name, in any case: "M", "adult_male" or "Adult male".
pub fn named(label: Str) -> Category? {
  claim result == meant_by(label)

  Category.all.first_where(category => {
    label.equals_no_case_ascii(category.code)
      or label.equals_no_case_ascii(category.name)
      or label.equals_no_case_ascii(category.title)
  })
}

pub fn Category.is_plausible(self, tenths: Int) -> Bool {
  claim result == (plausible_range(self).0 <= tenths <= plausible_range(self).1)

  @lightest <= tenths <= @heaviest
}

// The claims take the labels and the ranges from here, so a slip in the table doesn't change them.
pub spec fn meant_by(label: [u8]) -> Category? {
  if is_one_of(label, "M", "adult_male", "adult male") { return :adult_male }
  if is_one_of(label, "F", "adult_female", "adult female") { return :adult_female }
  if is_one_of(label, "C", "child", "child") { return :child }
  if is_one_of(label, "B", "carry_on_bag", "carry-on bag") { return :carry_on_bag }
  none
}

spec fn is_one_of(label: [u8], code: [u8], name: [u8], title: [u8]) -> Bool {
  label.equals_no_case_ascii(code)
    or label.equals_no_case_ascii(name)
    or label.equals_no_case_ascii(title)
}

pub spec fn plausible_range(category: Category) -> (Int, Int) {
  match category {
    :adult_male | :adult_female => (300, 3_000)
    :child => (50, 1_000)
    :carry_on_bag => (1, 300)
  }
}
