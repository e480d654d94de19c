import csv

test "a name is written as given, and quoted only where CSV needs it" {
  (name, written) = each(
    ("Brook Mill", "Brook Mill"),
    ("Firth, Ltd", `"Firth, Ltd"`),
    (`Pipes 3"`, `"Pipes 3"""`),
    ("a\rb", "\"a\rb\""),
    ("1+1=2", "1+1=2"),
    ("\u{feff}a\u{200e}\tb", "\u{feff}a\u{200e}\tb"),
  )
  expect render([Delivery { seller: name, buyer: name, lots: 1000, price: 1.50 }])
    == "seller,buyer,lots,price,amount\n{written},{written},1000,1.50,1500.00\n"
}

test "a CSV reader gets every delivery back, unless a name is a formula" (
  deliveries: List<Delivery>,
) {
  names = deliveries.flat_map(each => [each.seller, each.buyer].list())
  if names.first_where(name => "=+-@".has(name[0])) is some(first) {
    expect render(deliveries) fails Formula { name } and name == first
    return
  }

  rows = csv.rows(render(deliveries), ',')
  expect rows.size == deliveries.size + 1
  for at, each in deliveries {
    expect rows[at + 1]
      == [each.seller, each.buyer, "{each.lots}", "{each.price}", "{each.amount()}"]
  }
}
