// Redoes a printed quote's arithmetic from its text alone, as a client would.

fn cents_in(amount: Str) -> Int { amount.replace(".", "").to_int() else panic("not an amount") }

pub fn expect_to_add_up(printed: Str) {
  (_, some(after_plan)) = printed.cut_text("\n\n") else panic("there's no plan")
  (charges, some(rest)) = after_plan.cut_text("Total in euros") else panic("there's no total")
  var in_section = 0, in_all = 0, shares = 0, in_earlier_stages = 0
  var before_vat: Int? = none, vat = 0, stages_vat = 0
  for line in charges.lines() {
    match line.words().list() {
      ["Before", "VAT", amount] => before_vat = cents_in(amount)
      ["VAT", "at", _, amount] => vat = cents_in(amount)
      ["Stage", _, "total", amount] => {
        if before_vat.take() is some(shown) { expect shown == in_all - in_earlier_stages }
        expect cents_in(amount) == in_all - in_earlier_stages + vat
        in_earlier_stages = in_all
        stages_vat += replace(edit vat, 0)
      }
      else => {}
    }

    if line.contains(" made in stage ") { continue }
    if not line.starts_with("  ") {
      in_section = 0
      continue
    }

    words = line.words().list()
    amount = cents_in(words[words.size - 1])
    if line.starts_with("  Area total") {
      expect amount == in_section
      continue
    }

    match words.last_items(4) {
      [count, "x", rate, _] => expect count.to_int().map(n => n * cents_in(rate)) == amount
      [minimum, "-", charged, _] => expect cents_in(minimum) - cents_in(charged) == amount
      else => {}
    }

    if line.starts_with("  share of kiln load") { shares += amount }
    in_section += amount
    in_all += amount
  }

  if before_vat is some(shown) { expect shown == in_all }
  if charges.contains("Stage 1 total") { expect vat == stages_vat }
  expect cents_in(rest.lines()[0].trim()) == in_all + vat

  loads = rest.lines().filter(line => line.starts_with("Kiln load"))
  expect loads.sum(line => cents_in(line.words().list()[3].trim_suffix(","))) == shares
}
