test "any final herds are settled by one fact each, and no unit is empty beside other animals" {
  var rng = random.new(1)
  herders = each(2, 3)
  herds = [each(0, 1, 4), each(0, 1, 4), if herders == 3 { each(0, 1, 4, 7) } else { 0 }, 0, 0, 0]
  for _ in 0..40 {
    told = choose(herds, herders, :medium, edit rng)
    ending = facts.deduce(told, herders) else panic("the facts settle the herds")
    expect List.filled_by(herders, herder => ending.herd(herder)) == herds[..herders]
    expect told.size == herders and not told.all(fact => fact is :has(_, _))
    expect ending.box_size > 0 or herds.sum() == 0
  }
}
